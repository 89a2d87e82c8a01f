// The lines on standard error that come with a report.
import system
import ./sources { Source }
import ./survey { Finding }

pub fn about_source(source: Source) {
  if source.kind == :link {
    Log.line("willitfit: {source.path.display()}: it's a symbolic link, and is not followed")
  }
}

pub fn about_finding(finding: Finding) {
  match finding {
    :item(_) | :listing(_) => {}
    :unmapped(path, problem) =>
      Log.line("willitfit: {path}: can't map its holes: {system.unquoted_line(problem)}")
    :attributes_unreadable(path, problem) =>
      Log.line("willitfit: {path}: can't read its attributes: {system.unquoted_line(problem)}")
    :unreadable(e) => Log.line("willitfit: {e}")
  }
}
