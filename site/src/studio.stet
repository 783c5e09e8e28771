// The page's state: the design that's being worked on, and what follows from it.
import json
import router
import storage
import extra/undo { History }
import widgets/toasts
import ./rules/code { decode, encode }
import ./drawing/hidden_lines { visible_lines }
import ./drawing/layers { back_to_front, extent }
import ./rules/change { Change }
import ./rules/cluster { grow }
import ./rules/design { Design, gains_by_leaning }
import ./rules/earlier { SavedList, headed_by, read_list }
import ./rules/headroom { cramped_ledges }
import ./rules/presets { Preset }

live saved = storage.slot("tower", "", from_text: read_code, on.outside_change: follow_other_tab())
live saved_earlier = storage.slot("earlier-towers", SavedList {}, from_text: read_list)

var settled = saved_design()
var history = History<Design>.new(max_steps: 200)

// A tower from a link isn't saved until it's changed, so a look at it costs nobody their own.
var borrowed: Design? = none

// Nor is any tower saved over one that the browser had no room to list.
var is_listing_owed = false

pub var pending: Change? = none

// The design as it's shown. A pending change that can't be made yet may come right as it goes on.
pub live design = match @pending {
  some(change) => change.applied_to(@settled) catch _ { @settled }
  none => @settled
}

pub live fresh = @pending?.fresh(@settled) else []
pub live cluster = grow(@design.profile, @design.settings.growth())
pub live cramped = cramped_ledges(@design.profile, @cluster.growth.grade)
pub live offers_lean = gains_by_leaning(@cluster)
pub live layers = back_to_front(@cluster)
pub live size = extent(@layers, @design.profile)
pub live pen_lines = visible_lines(@layers, @design.profile, @design.settings.is_carved)
pub live earlier = @saved_earlier.value.designs()
pub live can_undo = @history.can_undo()
pub live can_redo = @history.can_redo()

pub fn preview(take change: Change) { @pending = change }

pub fn cancel() { @pending = none }

// Makes the pending change for good, or says why it can't be made.
pub fn commit() {
  change = @pending.take() else return
  changed = change.applied_to(@settled) catch flaw {
    toasts.show(flaw.advice, kind: :warning)
    return
  }

  picked: Design? = if change is :whole(_) { changed } else { none }
  is_borrowed = @borrowed == @settled

  // Picking the very tower that a link shows is no step for Undo, but it does keep that tower.
  if changed == @settled and not (is_borrowed and picked is not none) { return }
  if is_borrowed or picked is not none or @is_listing_owed { list_kept_tower(picked) }
  if changed != @settled { @history.record(@settled) }
  @settled = changed
  @borrowed = none
  save()
}

pub fn make(take change: Change) {
  preview(change)
  commit()
}

// In the middle of a change, this takes back only that.
pub fn undo() {
  if @pending is none and @history.undo(edit @settled) { save() }
  cancel()
}

pub fn redo() {
  cancel()
  if @history.redo(edit @settled) { save() }
}

// What this refuses, the slot sets aside before it saves over it.
fn read_code(stored: Str) -> Text? {
  code = try json.try_decode<Text>(stored)
  if decode(code) is none { none } else { code }
}

fn saved_design() -> Design { decode(@saved.value) else Preset.sekhari.design() }

// The kept tower is the one that's saved, which isn't the one that's shown while a link is open.
fn list_kept_tower(picked: Design?) {
  @saved.read_again()  // This tab may have slept through another's change.
  kept = saved_design()
  if Preset.all.any(preset => preset.design() == kept) { return }
  @saved_earlier.change(list => list.codes = headed_by(kept, list.designs(), picked).map(encode))
  @is_listing_owed = @saved_earlier.has_failed
}

fn save() {
  if @borrowed == @settled or @is_listing_owed {
    router.replace("?tower={encode(@settled)}")
    return
  }

  @saved.set(encode(@settled))

  // Otherwise a reload would bring back the tower as it was in the link.
  if router.query("tower") is not none { router.replace("?") }
}

// The history goes, or Undo would erase the other tab's work.
fn follow_other_tab() {
  cancel()
  @history.clear()
  @settled = saved_design()
  @borrowed = none
  @is_listing_owed = false
}

task open_link {
  code = router.query("tower") else return
  linked = decode(code) else {
    toasts.show("That link doesn't hold a whole tower. It may have been cut short.", kind: :warning)
    return
  }

  if @saved.found is not none and linked != @settled {
    @history.record(@settled)
    toasts.show("This tower came from a link. Undo brings back your own.")
  }

  @settled = linked
  @borrowed = linked
}
