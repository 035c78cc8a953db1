// A run with --print or --outlook, which needs no terminal.
import io
import system
import ./outlook_page
import ./plan { Plan }
import ./report

// Returns the program's exit code.
pub fn run(plan: Plan, with_report: Bool, with_outlook: Bool) -> u8 {
  claim never uses files

  var pages = List<Text>()
  if with_report { pages.push(report.text(plan)) }
  if with_outlook {
    page = outlook_page.for_all_layouts(plan) catch refusal {
      return io.report(1, "pitch-planner: {system.unquoted_line(refusal.message())}")
    }

    pages.push(page)
  }

  Console.print(pages.join("\n").trim_end())
  0
}
