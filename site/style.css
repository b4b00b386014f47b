@import "stet/look";
@import "./styles/frame.css";
@import "./styles/edge.css";
@import "./styles/order.css";
@import "./styles/charts.css";
@import "./styles/history.css";
@import "./styles/forms.css";

/* The gold of a titanium nitride coating, on the grays of a machine. */
@palette { color: #e0a526; gray: neutral; buttons: ink }

:root {
  --radius: 8px;
  --gold: #e0a526;
  --go: light-dark(#17753c, #5fd08a);
  --stop: light-dark(#bb2d22, #ff8a7d);
  --unsure: light-dark(#8f5f00, #f0bd4f);
  --page-width: 76rem;
  --gutter: max(1rem, (100% - var(--page-width)) / 2);
}
