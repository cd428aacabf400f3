// Each status has a color, which style.css gives to these classes.
import ../../share/statuses { Status }

pub fn tone(status: Status?) -> Literal {
  match (status else return "tone-none") {
    :worked(:luxembourg) => "tone-luxembourg"
    :worked(:belgium) => "tone-belgium"
    :worked(:france) => "tone-france"
    :worked(:germany) => "tone-germany"
    :worked(_) => "tone-abroad"
    :away(:leave) => "tone-leave"
    :away(:sick) => "tone-sick"
    :away(_) => "tone-off"
  }
}

pub view StatusChip(status: Status) { <span class="chip {tone(status)}">{status.label()}</span> }
