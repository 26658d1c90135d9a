// The roadmap command: reads the arguments and the input, and prints the answer.
import cli
import io
import scan
import system
import ./budget
import ./cut
import ./fold
import ./form
import ./lists
import ./notation
import ./order
import ./piece { Piece }
import ./report { Output }
import ./shorten
import ./syntax { Symbol }
import ./timing

// Works out the road map of a steelband arrangement. A file named - is standard input.
type Command =
  | play(piece: cli.FileOrDash, Play)  // print the playing order, with bar numbers and times
  | fold(order: cli.FileOrDash)        // write a playing order as one line of shorthand
  | cut(piece: cli.FileOrDash, Cut)    // suggest which bars to drop for a time limit

data Play {
  form: Text?,  // use this line in place of the piece's own form
}

data Cut {
  limit: Text,  // the longest that the piece may last, such as 8:00
  form: Text?,  // use this line in place of the piece's own form
  // none of these bars may go. A LIST has commas between its items: bars of the uncut piece
  // (219-250), a name in any key (Jam), or a name in one key (Chorus+2, Chorus+0)
  keep: List<Text>,
  drop: List<Text>,  // these whole sections go first, even if the piece already fits
  // each of these stretches of whole sections may go, all or nothing, as an earlier pass may. Each
  // playing of a name is a stretch
  offer: List<Text>,
}

Command is cli.Cli
Play is cli.Cli { form as "--form LINE" }

Cut is cli.Cli {
  limit as "--limit M:SS",
  form as "--form LINE",
  keep as "--keep LIST",
  drop as "--drop LIST",
  offer as "--offer LIST"
}

// A cut's work grows much faster than its order, so it's never given more than this.
claim before cut.suggest(uncut, _, _) { uncut.performance.order.size <= 10_000 }

type BadInput { message: Text }

fn mistake_in(source: Str, mistake: scan.ParseError) -> BadInput {
  BadInput { message: "{source}:{mistake.line}:{mistake.column}: {mistake.message}" }
}

fn read_text(file: cli.FileOrDash) -> Text {
  bytes = io.reader_or_stdin(file.path()).read_all()
  bytes.into_text() else fail BadInput { message: "{file.text()} isn't UTF-8 text" }
}

fn read_piece(file: cli.FileOrDash) -> Piece {
  text = read_text(file)
  piece.read(text) catch e { fail mistake_in(file.text(), e) }
}

fn chosen_line(take own_line: List<Symbol>?, other_line: Text?) -> List<Symbol> {
  if other_line is some(line) {
    return notation.read_line(scan.new(line)) catch e { fail mistake_in("--form", e) }
  }

  own_line else fail BadInput { message: "the piece has no line that begins with form:" }
}

fn run_play(file: cli.FileOrDash, options: Play) -> Text {
  tune = read_piece(file)
  played = form.unfold(syntax.form_of(chosen_line(take tune.form, options.form))).order
  report.road_map(timing.lay_out(played, tune.sections))
}

fn run_fold(file: cli.FileOrDash) -> Text {
  text = read_text(file)
  played = order.read(text) catch e { fail mistake_in(file.text(), e) }
  if played.is_empty() { fail BadInput { message: "the order has no sections" } }
  if played.size > form.Purpose.play.max_sections { fail form.TooLong { purpose: :play } }
  "{fold.line_for(played)}\n"
}

fn run_cut(file: cli.FileOrDash, options: Cut) -> Output {
  limit = timing.read_time(options.limit)
    else fail BadInput { message: "--limit must be a time above zero, such as 8:00 or 7:45.5" }
  tune = read_piece(file)
  line = chosen_line(take tune.form, options.form)
  performance = form.unfold(syntax.form_of(line), :cut)
  uncut = cut.Uncut(performance, tune.sections)
  wishes = lists.read(options.keep, options.drop, options.offer, uncut.timeline)
  found = cut.suggest(uncut, limit, wishes)
  report.suggestion(found, limit, () => shorten.line_after(line, performance, found.fates))
}

fn run(command: Command) -> Output {
  match command {
    :play(file, options) => Output { text: run_play(file, options) }
    :fold(file) => Output { text: run_fold(file) }
    :cut(file, options) => run_cut(file, options)
  }
}

fn report_error(exit_code: u8, message: Str) -> u8 {
  io.report(exit_code, "roadmap: {system.unquoted_line(message)}")
}

fn main() -> u8 {
  command = cli.read<Command>("roadmap") catch e { return cli.report(e) }
  output = run(command) catch failure {
    return match failure {
      cut.Refusal(reason) => report_error(1, report.refusal(reason))
      io.Error(e) => report_error(2, "{e}")
      BadInput(e) => report_error(2, e.message)
      lists.Mistake(e) => report_error(2, e.message)
      cut.DropsTooMuch(e) => report_error(2, report.too_much(e))
      budget.TooManyChoices(_) => report_error(2, report.too_many_choices)
      form.Problem(problem) => report_error(2, problem.message)
      form.TooLong(e) => report_error(2, e.message())
      timing.UnknownSection(e) => report_error(2, "the piece lists no section called {e.name}")
      timing.TooManyBars(_) => report_error(2, "there are too many bars to number")
    }
  }

  io.with_stdout(add => add(output.text)) catch e {
    return report_error(3, "the output is incomplete: {e}")
  }

  if output.warning is some(warning) { Log.line("roadmap: {system.unquoted_line(warning)}") }
  0
}
