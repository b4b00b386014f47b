// Says that the tab is no longer on the tool that it was, until that's been seen.
import widgets/toasts
import ../rules/place { Move }
import ../state

pub view MoveNotice() {
  task tell {
    restart on state.move

    move = state.move else return
    _ = await toasts.show_with_button(explain(move), "OK", kind: :warning, duration: 0s)
    state.settle()
  }
}

fn explain(move: Move) -> Text {
  to = move.to else return "“{move.from}” is gone."
  opened = "so this tab opened the first tool, “{to}”."
  match move.reason {
    :gone => "“{move.from}” is gone, {opened}"
    :several => "Several tools are now called “{move.from}”, {opened}"
    :namesake => "This tab opened the only tool that's now called “{to}”. Check that it's yours."
  }
}
