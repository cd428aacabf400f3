import ../../share/confirming { Stage }

pub view StageBadge(stage: Stage) {
  <span
    class="badge"
    class.primary={stage is :in_progress}
    class.warning={stage is :out_of_date | :to_review}
    class.success={stage is :complete}
  >
    {stage.label}
  </span>
}
