// The appeal's record on disk. It holds the gifts and pledges in their order of arrival, and each
// payment's outcome. Every match follows from those, so a run that's started again stands by all
// that the last one announced.
import bytes { Bytes }
import error
import io
import server/wal
import ./appeals { Appeal }
import ./donations { Donation }
import ./keys { Keying }
import ./pledges { Pledge }
import ./pools { Outcome }
import ./regions { Comparison }
import ./sponsors { Sponsor }
import ./thanks { Delivery, ThankYou }

const log_name = "journal"
const comparison_for_new_appeals = Comparison.any_spelling
const keying_for_new_appeals = Keying.by_donation

// `at` is a gift's position in the order of arrival.
pub type Entry =
  | begun(List<Sponsor>, Comparison, Keying)
  | arrived(Donation)
  | settled(at: Size, Outcome)
  | thanked(at: Size, Delivery)
  | accepted(Pledge)
  | refused(Pledge)          // A replay might find that its sponsor has joined since.
  | written_early(at: Size)  // Its thank-you says what was final here, whenever it's sent.

  // Only earlier programs wrote these, each in place of `begun`. `replay` fills in what they lack.
  | begun_without_keying(List<Sponsor>, Comparison)
  | begun_without_comparison(List<Sponsor>)

// On disk, the beginnings keep the names that they were first saved under.
Entry is Bytes {
  begun as "founded"
  begun_without_keying as "began"
  begun_without_comparison as "opened"
}

// Entries that are saved together, with one sync.
data Batch { entries: List<Entry> = [] }

Batch is Bytes { is_saved = true }

// A restart reads back just what was saved.
claim every batch: Batch { bytes.try_decode<Batch>(bytes.encode(batch)) == batch }

pub data History {
  first_sponsors: List<Sponsor>,  // These are as they were before any pledge.
  appeal: Appeal,
  deliveries: Map<Size, Delivery> = Map(),
  early_thanks: Map<Size, ThankYou> = Map(),  // These were written early, and have no delivery yet.
}

fn History.new(sponsors: [Sponsor], comparison: Comparison, keying: Keying) -> History {
  History { first_sponsors: sponsors, appeal: Appeal.new(sponsors, comparison, keying) }
}

pub type Journal { log: wal.BlockingLog, unsaved: Batch = Batch {} }

pub data OtherSponsors {}

pub OtherSponsors is Shown {
  fn text(self) -> LogLine {
    "it began with other sponsors or terms, and those can't change"
  }
}

// Opens the journal in a folder, or begins one, and returns what has happened so far. It keeps
// other runs out until the program ends.
pub fn open(folder: Path, sponsors: [Sponsor]) -> (Journal, History) {
  var history: History? = none
  var log = wal.open_blocking(folder, log_name, record => replay(edit history, record))
  if history is some(past) and past.first_sponsors != sponsors { fail OtherSponsors {} }

  // Even an empty batch is saved, since that makes sure of what a killed run may have left
  // unsynced.
  entries: List<Entry> = if history is none {
    [:begun(sponsors, comparison_for_new_appeals, keying_for_new_appeals)]
  } else {
    []
  }

  log.append(bytes.encode(Batch { entries }))
  (
    Journal { log },
    history else History.new(sponsors, comparison_for_new_appeals, keying_for_new_appeals),
  )
}

// Returns what has happened so far. It writes nothing, so it may be called while a worker runs.
pub fn read(folder: Path) -> History {
  var history: History? = none
  wal.read(folder, log_name, record => replay(edit history, record))

  // A worker may not have synced its last batch, and a power cut mustn't undo what's reported.
  io.sync_tree(folder)
  history else fail error.other("it hasn't begun")
}

// An entry isn't on disk until the next `save`.
pub fn Journal.note(edit self, take entry: Entry) {
  claim not @is_saved()

  @unsaved.entries.push(entry)
}

pub spec fn Journal.is_saved(self) -> Bool { @unsaved.entries.is_empty() }

pub fn Journal.save(edit self) {
  claim if succeeds { @is_saved() }
  claim if succeeds and not (old self).is_saved() { wal.BlockingLog.append returned _ }
  claim before wal.BlockingLog.append(_, record) { record == bytes.encode(old @unsaved) }

  if @unsaved.entries.is_empty() { return }
  @log.append(bytes.encode(@unsaved))
  @unsaved.entries.clear()
}

// Returns false for a record that this program wouldn't have written.
fn replay(edit history: History?, record: [u8]) -> Bool {
  batch = bytes.try_decode<Batch>(record) else return false
  for entry in batch.entries {
    if edit history is some(past) {
      if not past.apply(entry) { return false }
    } else {
      history = match entry {
        :begun(sponsors, comparison, keying) => History.new(sponsors, comparison, keying)
        :begun_without_keying(sponsors, comparison) => History.new(sponsors, comparison, :by_id)
        :begun_without_comparison(sponsors) => History.new(sponsors, :ascii_case, :by_id)
        else => return false
      }
    }
  }

  true
}

fn History.apply(edit self, entry: Entry) -> Bool {
  match entry {
    :begun(_, _, _) | :begun_without_keying(_, _) | :begun_without_comparison(_) => return false
    :arrived(donation) => if @appeal.add(donation) is not :added(_) { return false }
    :settled(at, outcome) => {
      if @appeal.gifts.get(at)?.payment != :pending { return false }
      _ = @appeal.settle(at, outcome)
    }
    :written_early(at) => {
      gift = @appeal.gifts.get(at) else return false
      if not gift.is_held_up() or @early_thanks.has(at) or @deliveries.has(at) { return false }
      @early_thanks[at] = thanks.write(@appeal, at)
    }
    :thanked(at, delivery) => {
      gift = @appeal.gifts.get(at) else return false
      was_early = @early_thanks.swap_remove(at) is not none
      if not (gift.is_final or was_early) or @deliveries.has(at) { return false }
      @deliveries[at] = delivery
    }
    :accepted(pledge) => if @appeal.pledge(pledge) is not :accepted { return false }
    :refused(pledge) => if @appeal.pledge(pledge) is not :refused(_) { return false }
  }

  true
}
