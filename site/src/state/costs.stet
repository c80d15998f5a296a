// The plans and loads that follow from the project.
import ../rules/estimate { Share, estimate, estimate_all }
import ./workspace

// Plans follow this and not the project itself, so that moving a widget doesn't plan again.
pub live unarranged = workspace.checked.without_frames()

// There's one for each screen, in order.
pub live estimates = estimate_all(@unarranged)

// These are for the open screen.
pub live current = @estimates[workspace.screen_index]
pub live shares = @current.shares(workspace.project.link)
pub live costliest_widgets = first_three(@shares.filter(share => share.widget_id is not none))

// No proof follows a var, so each page test checks this after every event.
tested claim @current == estimate(workspace.checked, workspace.screen_index)

fn first_three(ranked: [Share]) -> List<Share> { ranked[..min(ranked.size, 3)] }
