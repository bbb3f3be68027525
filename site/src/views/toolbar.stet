// The buttons in the corner of the park.
import icons { Icon }
import ./stage

pub view Toolbar() {
  <div class="tools">
    <button aria-pressed={stage.is_overhead} on.click={stage.switch_view()}>
      <Icon name={icons.map}/><span>"From above"</span>
    </button>
  </div>
}
