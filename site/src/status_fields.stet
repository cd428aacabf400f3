// Fields for choosing a status.
import ../../share/countries { Country }
import ../../share/statuses
import ../../share/statuses { Absence, Status }
import ./tones { tone }

// `blank` is the label of the option that stands for no status.
pub view StatusSelect(edit status: Status?, blank: Str, ...select) {
  <select
    class="status-select {tone(@status)}"
    value={@status?.code() else ""}
    on.change={@status = statuses.with_code(value)}
    ...
  >
    <option value="">{blank}</option>
    <optgroup label="Worked in">
      for country in Country.all if country.is_nearby() {
        <option value={country.code}>{country.label}</option>
      }
    </optgroup>
    <optgroup label="Didn't work">
      for absence in Absence.all { <option value={absence.code}>{absence.label}</option> }
    </optgroup>
    <optgroup label="Worked further away">
      for country in Country.all if not country.is_nearby() {
        <option value={country.code}>{country.label}</option>
      }
    </optgroup>
  </select>
}

// The common statuses take one click, and the select has the rest.
pub view StatusPicker(question: Str, edit status: Status?) {
  <div class="status-picker" role="group" aria-label={question}>
    <p>{question}</p>
    for choice in common key choice.code() {
      <button
        type="button"
        class="plain {tone(choice)}"
        aria-pressed={@status == choice}
        on.click={@status = choice}
      >
        {choice.label()}
      </button>
    }
    <StatusSelect aria-label="Any status" status={edit @status} blank="Something else…"/>
  </div>
}

const common: List<Status> = [
  :worked(:luxembourg), :worked(:belgium), :worked(:france), :worked(:germany),
  :away(:leave), :away(:sick),
]
