import ../../share/confirming { Stage }

pub view StageBadge(stage: Stage, has_left: Bool) {
  <span
    class="badge"
    class.primary={stage is :in_progress}
    class.warning={stage is :out_of_date | :to_review}
    class.success={stage is :complete}
  >
    {stage.label}
  </span>
  if has_left { " " <span class="badge">"Left"</span> }
}
