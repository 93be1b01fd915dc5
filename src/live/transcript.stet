// The live view in a file or a pipe: each entry once, and the board or a notice when that changes.
import ../reader { Event }
import ../report
import ./views { Display, View }

pub type Transcript { last_notice: Text? = none, last_board: List<Text> = [] }

pub fn Transcript.new() -> Transcript { Transcript {} }

pub Transcript is Display {
  fn show_event(edit self, event: Event) {
    match event {
      :from_the_start => Console.print("reading the log from its start")
      :entry(entry) => Console.print(report.line(entry))
    }
  }

  fn show_view(edit self, view: View, notice: Text?) {
    if notice != @last_notice and notice is some(text) { Console.print(text) }
    board = report.board_lines(view.pilots)
    if board != @last_board { Console.print("\n{board.join("\n")}\n") }
    self = Transcript { last_notice: notice, last_board: board }
  }
}
