// A grip on the crest of the selected dam, for dragging it up and down. The slider on the drawing
// board does the same from a keyboard.
import icons { Icon }
import page
import ../desk
import ../rules/design { Design }
import ../rules/valley { DamHeight, dam_limit }
import ../session
import ./layout { across, bed_y, dam_x, down, pixels_per_foot }

// Where a drag began, which pointer is making it, and whether the site had a plan before.
data Grip { pointer: Int, screen_y: F64, dam: DamHeight, had_plan: Bool }

pub view DamHandle() {
  var grip: Grip? = none

  fn drag(pointer: Int, screen_y: F64) {
    start = @grip else return
    if pointer != start.pointer { return }
    picture = page.rect(".panorama") else return
    one_foot = F64(pixels_per_foot) * picture.width / F64(layout.width)
    feet = F64(start.dam) + (start.screen_y - screen_y) / one_foot
    dam = feet.round().to_int_clamped(1, dam_limit(desk.site))
    if dam != desk.design.dam { desk.revise(Design { ..desk.design, dam }) }
  }

  fn abandon(pointer: Int) {
    if @grip?.pointer != pointer { return }
    start = @grip.take() else return
    if start.had_plan {
      desk.revise(Design { ..desk.design, dam: start.dam })
    } else {
      desk.discard()
    }
  }

  <div
    class="handle"
    aria-hidden="true"
    style.left="{across(dam_x(desk.site) - 18)}%"
    style.top="{down(bed_y(desk.site) - desk.design.dam * pixels_per_foot)}%"
    on.pointerdown={
      if event.button == 0 and (@grip is none or @grip?.pointer == event.id) {
        had_plan = desk.kept is not none
        @grip = Grip { pointer: event.id, screen_y: event.client_y, dam: desk.design.dam, had_plan }
      }
    }
    on.pointermove={drag(event.id, event.client_y)}
    on.pointerup={if @grip?.pointer == event.id { @grip = none }}
    on.pointercancel={abandon(event.id)}
  >
    <Icon name={icons.chevrons_up_down}/>
    if desk.has_changes {
      <span>"{desk.design.dam} ft, proposed"</span>
    } else if session.game.turn == 0 {
      <span>"Drag to raise"</span>
    }
  </div>
}
