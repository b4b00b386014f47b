// Says that a form can't be saved, because of what another tab did while it was open.
import ../rules/logbook { Name }

// What's no longer as the form saw it.
pub type Outdated = settings | order | edge | edges_tool(Name)

pub view OutdatedAlert(what: Outdated) {
  (news, advice) = wording(what)

  <p class="danger" role="alert">"{news} in another tab, so this form can't be saved.{advice}"</p>
}

fn wording(what: Outdated) -> (Text, Str) {
  match what {
    :settings => ("These settings were changed", " Cancel to see how they stand.")
    :order => ("This order was changed", " Cancel to see how it stands.")
    :edge => ("This edge was changed or deleted", " Cancel to see how it stands.")
    :edges_tool(name) => ("This edge was for “{name}”, which was deleted or replaced", "")
  }
}
