// The picture of an edge's life: a bar of the shares that it has used, under a hill that shows
// where edges like it wear out.
import ../rules/advice { Outlook }
import ../rules/logbook { Job, Name }
import ../rules/model { Model }
import ../rules/wear { Wear }
import ./material { color_of }
import ./words

const hill_points = 120

// A bar with a slice for each job. `full` is the share that would fill it.
pub view ShareBar(jobs: [Job], model: Model, materials: [Name], full: F64, children: view()) {
  <span class="share-bar">
    for position, job in jobs key position {
      share = model.share(job) else continue
      <span
        class="slice metal-{color_of(job.material, materials)}"
        style.width="{across(share, full)}%"
      ></span>
    }
    children()
  </span>
}

// Returns how far along a bar a share comes, in percent.
pub fn across(share: F64, full: F64) -> F64 { min(100.0 * share / full, 100.0).round_to(2) }

pub view Gauge(jobs: [Job], part: Job?, outlook: Outlook, model: Model, materials: [Name]) {
  full = (outlook.total() * 1.05).clamp(1.6, 4.0)
  limit = outlook.limit()

  <div
    class="gauge"
    role="img"
    aria-label="{words.percent(outlook.used)} of a typical life is used. The limit is {words.percent(limit)}."
  >
    <svg viewBox="0 0 100 100" preserveAspectRatio="none">
      <polygon class="hill" points={hill(outlook.wear, full, full)}/>
      <polygon class="worn" points={hill(outlook.wear, full, min(outlook.total(), full))}/>
    </svg>
    <ShareBar jobs={jobs} model={model} materials={materials} full={full}>
      if part is some(next) and outlook.needed > 0.0 {
        <span
          class="slice next metal-{color_of(next.material, materials)}"
          style.width="{across(outlook.needed, full)}%"
        ></span>
      }
    </ShareBar>
    <span class="mark limit" class.early={limit < 0.25} style.left="{across(limit, full)}%">
      <span>"Limit"</span>
    </span>
    <span class="mark typical" style.left="{across(1.0, full)}%"><span>"Typical life"</span></span>
    <small>"Where edges wear out"</small>
  </div>
}

// Outlines where edges wear out on this mix of work, as far as `end`, scaled so that its top fits.
fn hill(wear: Wear, full: F64, end: F64) -> Text {
  if end <= 0.0 { return "" }
  top = wear.densities(shares_up_to(full)).max() else 0.0
  shares = shares_up_to(end)
  var points = "0,100"
  for i, density in wear.densities(shares) {
    points.add(" {across(shares[i], full)},{(100.0 - 96.0 * density / top).to_fixed(1)}")
  }

  "{points} {across(end, full)},100"
}

fn shares_up_to(end: F64) -> List<F64> {
  List.filled_by(hill_points, i => end * F64(i + 1) / F64(hill_points))
}

// A turning insert, whose corner loses its coating as its life is used.
pub view Insert(used: F64) {
  scar = 46.0 * min(used, 1.3).sqrt()

  <svg class="insert" viewBox="0 0 120 120" aria-hidden="true">
    <defs>
      <linearGradient id="coating" x1="0" y1="0" x2="1" y2="1">
        <stop offset="0" stop-color="#f8dd7e"/>
        <stop offset="1" stop-color="#c8880f"/>
      </linearGradient>
      <radialGradient id="scar">
        <stop offset="0.45" stop-color="#3b3d44"/>
        <stop offset="0.68" stop-color="#4b5aa6"/>
        <stop offset="0.82" stop-color="#96502a" stop-opacity="0.8"/>
        <stop offset="1" stop-color="#96502a" stop-opacity="0"/>
      </radialGradient>
      <clipPath id="outline">
        <path d="M18 22q1-3 4-4l84-15q13-2 11 11l-15 84q-1 3-4 4l-84 15q-13 2-11-11z"/>
      </clipPath>
    </defs>
    <g clip-path="url(#outline)">
      <rect width="120" height="120" fill="url(#coating)"/>
      <circle cx="4" cy="116" r={scar} fill="url(#scar)"/>
    </g>
    <path
      d="M28 28l77-13-13 77-77 13z"
      fill="none"
      stroke="#7a5204"
      stroke-opacity="0.35"
      stroke-width="4"
      stroke-linejoin="round"
    />
    <circle cx="60" cy="60" r="21" fill="#a8730c"/>
    <circle class="hole" cx="60" cy="60" r="16"/>
  </svg>
}
