// The three stages of a round, with the present one marked.
import icons { Icon }

const names: List<Text> = ["Nominate", "Answer", "Decide"]

// `current` counts from 0.
pub view StageSteps(current: Int) {
  <ol aria-label="Stages">
    for i, name in names key i {
      <li aria-current={if i == current { "step" }}>
        <span class="mark" aria-hidden="true">
          if i < current { <Icon name={icons.check}/> } else { "{i + 1}" }
        </span>
        {name}
      </li>
    }
  </ol>
}
