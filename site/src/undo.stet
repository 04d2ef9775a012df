// Undo for the steps that an author removes. Each removal gets an offer of its own, which ends:
// - when it's pressed, or its toast goes after ten seconds
// - when the author leaves the writing screen, since that takes `UndoOffers` with it
// - when they ask for the read-through (`Undo.end_for_read_through`)
// - when its step is back already, or there's no room for it (`Removal.can_go_back`).
//
// A step goes back after the nearest step that was before it and is still there (`place_of`).
import editing { Draft }
import widgets/toasts
import ../../share/wording { Step, Wording, max_steps }

// A step that can be put back. `number` is the one that it had.
data Removal { key id: Int, number: Int, step: Draft<Step> }

// `order` has every step's id as of the last removal, including those that had gone.
pub type Undo { removals: List<Removal> = [], order: List<Int> = [] }

pub fn Undo.new() -> Undo { Undo {} }

pub fn step_ids(draft: Draft<Wording>) -> List<Int> {
  draft.steps.map(step => step.id.value() else 0)
}

// Removes a step from the draft, and offers to put it back unless it's blank.
pub fn Undo.remove_step(edit self, edit draft: Draft<Wording>, index: Size, saved: Wording) {
  ids = step_ids(draft)
  @order = merged(ids, @order_with(saved))
  step = draft.steps.remove(index)
  if step.text.text().is_blank() and step.caution.text().is_blank() { return }
  @removals.push(Removal { id: ids[index], number: index + 1, step })
}

// ## When an offer ends

// A step that came back while the draft was being saved would be missing from the read-through.
pub fn Undo.end_for_read_through(edit self) { @removals.clear() }

// A discard or a save elsewhere may bring a step back, and a new step may take the last room.
fn Removal.can_go_back(self, ids: [Int]) -> Bool { not ids.has(@id) and ids.size < max_steps }

// `saved` is the draft as the server has it now.
pub view UndoOffers(edit undo: Undo, edit draft: Draft<Wording>, saved: Wording) {
  live ids = step_ids(@draft)

  task withdraw_offers {
    restart on @ids

    @undo.removals.retain(removal => removal.can_go_back(@ids))
  }

  for removal in @undo.removals {
    <Offer
      number={removal.number}
      on.answer={
        if value {
          @draft.steps.insert(place_of(removal.id, @undo.order_with(saved), @ids), removal.step)
        }
        @undo.removals.retain(other => other.id != removal.id)
      }
    />
  }
}

// The toast goes when this view does, so it never outlasts the draft that it would change.
view Offer(number: Int, on.answer: Bool) {
  task offer {
    on.answer(await toasts.show_with_button("Step {number} was removed.", "Undo"))
  }
}

// ## Where a step goes

// Another device may have saved steps since the last removal, and they need places too.
fn Undo.order_with(self, saved: Wording) -> List<Int> {
  merged(@order, saved.steps.map(step => Int(step.id)))
}

// Adds to `ids` those in `order` that it lacks, each in its place.
fn merged(take ids: List<Int>, order: [Int]) -> List<Int> {
  for id in order {
    if not ids.has(id) { ids.insert(place_of(id, order, ids), id) }
  }

  ids
}

// Where a step goes among `ids`: after the nearest of them that was before it in `order`.
fn place_of(id: Int, order: [Int], ids: [Int]) -> Size {
  position = order.find(id) else panic("a removed step stays in the order")
  previous = order[..position].last_where(it => ids.has(it)) else return 0
  (ids.find(previous) else panic("it was just found")) + 1
}
