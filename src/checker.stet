// Finds what's wrong with a tree file, and which page is to blame for each complaint.
import ./report { Complaint, Detail, Report, Verdict }
import ./tree_file { TreeFile }

type Checker { tree: read TreeFile, report: Report }

pub fn diagnose(tree: TreeFile, detail: Detail) -> Report {
  claim never uses files except [files.read]

  var checker = Checker { tree, report: Report.new(tree.page_count(), detail) }
  checker.check_pages()
  tree.confirm_unchanged()
  checker.report
}

fn Checker.check_pages(edit self) {
  for number in 0..@tree.page_count() {
    if @tree.defect(number) is some(defect) { @blame(number, :defective(number, defect)) }
  }
}

fn Checker.blame(edit self, culprit: Size, complaint: Complaint) {
  verdict: Verdict = match @tree.defect(culprit) {
    none => :stale
    some(:torn) => :torn
    some(:blank) => :blank
    some(:missing) => :cut_off
    some(:misplaced(_) | :out_of_order(_) | :out_of_range(_) | :bad_layout) => :corrupt
  }

  // All the pages past the end of the file are one cause.
  @report.blame(min(culprit, @tree.whole_page_count()), verdict, complaint)
}
