// Complaints about a file, grouped under the pages that explain them.
import bitset { BitSet }
import ./complaint { Complaint }

pub table Verdict | text: Str {
  torn            | "is torn: only part of a write reached it"
  stale           | "is stale: its last write was lost"
  blank           | "is blank: no write reached it"
  cut_off         | "is cut off: the file ends too soon"
  corrupt         | "is corrupt: it was written whole, but wrong"
}

// How much of a report is kept for printing. The rest is only counted, so that even a file that's
// all damage takes little memory.
pub data Detail { causes: Int, complaints_each: Int }

pub const brief = Detail { causes: 1000, complaints_each: 5 }
pub const full = Detail { causes: Int.max_value(), complaints_each: Int.max_value() }

pub data Group { kept: List<Complaint> = [], count: Int = 0 }
pub data Cause { verdict: Verdict, complaints: Group = Group {} }

pub type Report {
  detail: Detail,
  page_count: Size,
  pub readonly blamed: BitSet = BitSet.new(),
  pub readonly causes: Map<Int, Cause> = Map(),
  explained_count: Int = 0,
  pub readonly unexplained: Group = Group {},
}

pub fn Report.new(page_count: Size, detail: Detail) -> Report { Report { detail, page_count } }

pub fn Report.is_healthy(self) -> Bool { @explained_count == 0 and @unexplained.count == 0 }

pub fn Report.blame(edit self, culprit: Size, verdict: Verdict, complaint: Complaint) {
  @explained_count += 1
  if @blamed.add(culprit) and @causes.size < @detail.causes { @causes[culprit] = Cause { verdict } }
  if edit @causes.get(culprit) is some(cause) { cause.complaints.add(complaint, @detail) }
}

pub fn Report.add_unexplained(edit self, complaint: Complaint) {
  @unexplained.add(complaint, @detail)
}

pub fn Report.print(self) {
  for culprit in @causes.keys().sorted() {
    cause = @causes.get(culprit) else panic("it's one of the keys")
    Console.print("page {culprit} {cause.verdict.text}")
    cause.complaints.print()
  }

  unlisted = @blamed.count() - @causes.size
  if unlisted > 0 {
    Console.print("and {unlisted.with_noun("more root cause", "more root causes")} (see --all)")
  }

  if @unexplained.count > 0 {
    Console.print("no torn or stale page explains these")
    @unexplained.print()
  }

  Console.print(@summary())
}

fn Report.summary(self) -> Text {
  pages = @page_count.with_noun("page", "pages")
  if @is_healthy() { return "healthy: {pages}, no complaints" }
  complaints = (@explained_count + @unexplained.count).with_noun("complaint", "complaints")
  causes = @blamed.count().with_noun("root cause", "root causes")
  unexplained = if @unexplained.count > 0 { ", {@unexplained.count} unexplained" } else { "" }
  "damaged: {pages}, {complaints}, {causes}{unexplained}"
}

fn Group.add(edit self, complaint: Complaint, detail: Detail) {
  @count += 1
  if @kept.size < detail.complaints_each { @kept.push(complaint) }
}

fn Group.print(self) {
  for complaint in @kept { Console.print("  {complaint.describe()}") }
  if @count > @kept.size {
    Console.print("  and {@count - @kept.size} more (see --all)")
  }
}
