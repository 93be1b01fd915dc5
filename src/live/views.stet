// What the live view knows of the log, and what a way of showing it has to do.
import io
import ../board { Board }
import ../reader { Event }
import ../report { Tally }
import ../scan { Entry }

pub trait Display {
  // Called for each event as it's read, since a View keeps only the latest few.
  show_event(edit self, event: Event)

  // Called after each look at the log, even if nothing has changed.
  show_view(edit self, view: View, notice: Text?) fails io.Error
}

const recent_count = 50

pub type View {
  pub readonly pilots: Board = Board.new(),
  pub readonly tally: Tally = Tally {},
  pub readonly recent: Deque<Entry> = Deque(),
  pub readonly latest_damage: Entry? = none,
}

pub fn View.new() -> View { View {} }

pub fn View.apply(edit self, event: Event) {
  // The board has had every record since the log's start, and nothing else.
  claim @pilots.history == match event {
    :from_the_start => []
    :entry(Entry { finding: :record(record), .. }) => old @pilots.history + [record]
    :entry(_) => old @pilots.history
  }

  :entry(entry) = event else {
    self = View {}
    return
  }

  @tally.count(entry)
  if entry.finding is :record(record) { @pilots.apply(record) }
  if entry.finding is :damage { @latest_damage = entry }
  @recent.push_back(entry)
  if @recent.size > recent_count { _ = @recent.pop_front() }
}
