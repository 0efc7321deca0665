// The state of the game, and the things that a player can do to it.
import storage
import ./remarks { Remark }
import ./rules/album { Album }
import ./rules/bench { Arrival, Bench, Move, Sweep }
import ./rules/gauge { gauges_of }
import ./rules/monster { Look, Monster }
import ./rules/nerve { Taste, Tuft, Zone }
import ./rules/review { Doubts, Review }
import ./rules/sight { Attempt, Sight }
import ./rules/skin { Patch }
import ./rules/trial { Tool, Trial }
import ./rules/visit { Visit }
import ./rules/visitors
import ./save { WhenFull }

// Each tab has its own monster, and starts with the last one that was met.
pub var number = save.album.last_monster

// The views get only the profile and the sight, so none of them can give the puzzle away.
live monster = visitors.monster_numbered(@number)
pub live profile = @monster.profile()
live visit = save.album.visit(@number, @monster)

// The paint, the wishes and the stars. Another tab's trials are no change to this.
pub live progress = @visit.without_notes()

pub var bench = Bench()
pub var tool = Tool.feather

// The tuft whose map is open in the notebook.
pub var chosen_tuft = @progress.next_unmapped(@monster) else 0

pub var shows_doubts = false

// The try at a wish that the touches on the arm have had, if any.
pub var attempt: Attempt? = none

// What the monster has to say about the last thing that happened, if anything.
pub var remark: Remark? = none

// The progress that the player was last shown, which is what the attempt and the remark are about.
var shown_progress = @progress

live sight = Sight(@monster, @visit, @bench, @chosen_tuft, @attempt)

pub live phase = @sight.phase
pub live known = @sight.known
pub live felt = @sight.felt
pub live standing = @sight.standing
pub live marks = @sight.marks
pub live wish_number = @sight.wish_number
pub live wished = @sight.wished

pub live gauges = gauges_of(@profile, @sight, @bench.trial)
pub live sketch = @progress.sketch(@chosen_tuft)
pub live sweeps = @visit.notebook.listed_sweeps()
pub live is_hovering = @phase == :wishing and @attempt is none
pub live is_granted = @attempt?.is_granted else false

// How the open map stands against the notes.
pub live review = review_map()
pub live doubts = find_doubts()

// The chosen tuft, as the player has painted it.
live imagined = Tuft { field: @sketch.map, threshold: @profile.thresholds[@chosen_tuft] }

// These two work out what a tuft feels, which the claim in app.stet allows only to those that it
// names. It can name a function, but not a live value.
fn review_map() -> Review { Review(@sight.findings, @imagined) }

// During the wishes, every map is confirmed.
fn find_doubts() -> Doubts {
  if not @shows_doubts or @sketch.is_confirmed { return Doubts {} }
  Doubts(@sight.findings, @imagined)
}

// A result is forgotten as soon as the touches change, so the fur never shows an earlier trial's.
tested claim if @attempt is some(tried) { tried.trial == @bench.trial }

// What the monster says of a map is true of the map as it's painted now.
tested claim if @remark is some(:surprised(tuft, evidence, did_rise)) {
  is_true_objection(tuft, evidence, did_rise)
}

fn is_true_objection(tuft: Int, evidence: Trial, did_rise: Bool) -> Bool {
  Tuft { ..@monster.tufts[tuft], field: @progress.sketch(tuft).map }.rises(evidence) != did_rise
    and @monster.tufts[tuft].rises(evidence) == did_rise
}

pub fn look_of(guest: Size) -> Look { visitors.monster_numbered(guest).look }

live other_tabs = storage.watch(save.storage_key, on.outside_change: _ = catch_up())

// Another tab may have repainted this monster's map, or moved on to a different wish. This brings
// the page up to date, and says whether it was behind. A tab that was asleep hears of no saves, so
// a move that judges or wipes anything has to ask first.
fn catch_up() -> Bool {
  save.read_again()
  if @progress == @shown_progress { return false }
  @shown_progress = @progress
  forget_attempt()
  true
}

// Every move is saved through here, on top of whatever another tab has saved.
fn change_album<R: Owned>(move: pure fn(edit Album) -> R, when_full: WhenFull) -> R {
  _ = catch_up()
  save.change(move, when_full)
}

pub fn meet(next: Size) {
  change_album(it => it.last_monster = next, :keep_notes)
  @number = next
  @shown_progress = @progress
  @bench = Bench()
  @tool = :feather
  @chosen_tuft = @progress.next_unmapped(@monster) else 0
  forget_attempt()
}

// Makes a move in this monster's visit, and saves it. Paint, wishes and stars outrank the notes.
fn play<R: Owned>(move: pure fn(edit Visit, Monster) -> R, when_full: WhenFull = :drop_notes) -> R {
  (current, subject) = (@number, @monster)
  outcome =
    change_album(it => it.play(current, subject, saved => move(edit saved, subject)), when_full)
  @shown_progress = @progress
  outcome
}

pub fn start_over() {
  if catch_up() { return }
  play((saved, _) => saved.start_over())
  meet(@number)
}

fn forget_attempt() {
  @attempt = none
  @remark = none
}

pub fn show_doubts(is_on: Bool) { @shows_doubts = is_on }

pub fn choose_tool(choice: Tool) { @tool = choice }

pub fn press(patch: Patch) {
  if not @bench.can_press(patch) {
    @remark = :no_room
    return
  }

  // The evidence against a map stays up while the player looks into it.
  if @remark is not some(:surprised(_, _, _)) { @remark = none }
  @attempt = none
  move_touches(:press(patch, @tool))
}

pub fn drag_to(patch: Patch) { move_touches(:drag_to(patch)) }

pub fn release() { move_touches(:release) }

// Every trial comes onto the arm through here. If there's nothing to note, nothing is saved.
fn move_touches(move: Move) {
  // While the monster is being mapped, whatever the move brings is noted.
  claim any Bench.make(moved, made) returned brought {
    made == move
      and (old @phase != :mapping or brought is none or Visit.note(trial: moved.trial) called)
  }

  is_mapping = @phase == :mapping
  arrival = @bench.make(move) else return
  if is_mapping { note(arrival) }
}

fn note(arrival: Arrival) {
  proved require arrival.trial == @bench.trial

  play(
    (saved, subject) => saved.note(subject, arrival.trial, sweep: arrival.sweep),
    when_full: :keep_notes,
  )
}

pub fn cancel_press() { @bench.cancel() }

pub fn clear_arm() { lay_out(Trial(), none) }

fn lay_out(trial: Trial, comment: Remark?) {
  @attempt = none
  @remark = comment
  move_touches(:lay_out(trial, @tool))
}

pub fn choose_sweep(sweep: Sweep) {
  @tool = sweep.tool
  forget_attempt()
  move_touches(:take_up(sweep))
}

pub fn choose_tuft(tuft: Int) {
  @chosen_tuft = tuft
  @remark = none
}

pub fn paint(patch: Patch, zone: Zone) {
  if @sketch.map.zones[patch] == zone { return }
  tuft = @chosen_tuft
  play((saved, _) => saved.paint(tuft, patch, zone))
  drop_settled_objection()
}

pub fn mark_taste(taste: Taste) {
  tuft = @chosen_tuft
  play((saved, _) => saved.mark_taste(tuft, taste))
  drop_settled_objection()
}

// Once a map agrees with the trial that was shown against it, the monster has no more to say.
fn drop_settled_objection() {
  some(:surprised(tuft, evidence, did_rise)) = @remark else return
  repainted = Tuft { field: @progress.sketch(tuft).map, threshold: @profile.thresholds[tuft] }
  if repainted.rises(evidence) == did_rise { @remark = none }
}

// If the map is wrong, the trial that shows so is put on the arm.
pub fn check_map() {
  if catch_up() { return }
  tuft = @chosen_tuft
  if play((saved, subject) => saved.check_map(subject, tuft)) is some(evidence) {
    lay_out(evidence, none)
    @remark = :surprised(tuft, evidence, @standing[tuft])
  } else if @phase == :mapping {
    @remark = :mapped(tuft)
  } else {
    lay_out(Trial(), :all_mapped)
  }
}

// This is answered as a wrong map is, but from the notes, so it costs nothing.
pub fn show_trial_against() {
  claim never uses Visit.check_map

  found = @review.clearest else return
  lay_out(found.trial, :surprised(@chosen_tuft, found.trial, found.did_rise))
}

pub fn open_next_map() {
  if @progress.next_unmapped(@monster) is some(tuft) { choose_tuft(tuft) }
}

pub fn tickle() {
  if catch_up() or not @is_hovering { return }
  pattern = @wished else return
  wish = @wish_number
  @bench.cancel()
  trial = @bench.trial
  did_grant = play((saved, subject) => saved.try_wish(subject, trial))
  @attempt = Attempt { wish, trial, is_granted: did_grant }
  @remark = if @phase == :finished {
    none
  } else if did_grant {
    :granted
  } else {
    :missed(pattern, @standing)
  }
}

pub fn give_hint() {
  wish = @monster.wishes.get(@wish_number) else return
  hint = wish.hint_after(@bench.trial)
  lay_out(hint, :hinted(hint == wish.example))
}

pub fn set_muted(is_muted: Bool) { change_album(it => it.is_muted = is_muted, :keep_notes) }
