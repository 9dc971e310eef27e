import icons { Icon }
import ../office
import ../rules/plan { Plan }
import ./icon_button { IconButton }

pub view PlanTools() {
  <IconButton label="Undo" disabled={not office.history.can_undo()} on.click={office.undo_change()}>
    <Icon name={icons.undo_2}/>
  </IconButton>
  <IconButton label="Redo" disabled={not office.history.can_redo()} on.click={office.redo_change()}>
    <Icon name={icons.redo_2}/>
  </IconButton>
  <IconButton
    label="Clear the plan"
    disabled={office.plan == Plan()}
    on.click={office.start_over(Plan())}
  >
    <Icon name={icons.eraser}/>
  </IconButton>
}
