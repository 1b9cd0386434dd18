import io
import system { FakeDisk }
import ./samples { file_with, file_with_torn, forged, leaf, middle_leaf }

with Fs, Disk, FileInfo, FileControl = FakeDisk.new()

fn diagnose_bytes(bytes: [u8], detail: Detail = report.full) -> Report {
  Fs.files["tree"] = copy bytes
  diagnose(tree_file.open("tree"), detail)
}

// Each root cause's page and verdict, in page order.
fn causes(bytes: [u8]) -> List<(Int, Verdict)> {
  diagnose_bytes(bytes).causes
    .map((number, cause) => (number, cause.verdict))
    .sorted_by(cause => cause.0)
}

test "a healthy file draws no complaints" { expect diagnose_bytes(file_with([])).is_healthy() }

test "a torn page is the only root cause" {
  number = each(0..7)
  expect causes(file_with_torn([number])) == [(number, :torn)]
}

test "other defects have verdicts of their own" {
  expect causes(file_with([(2, List.filled(4096, u8(0)))])) == [(2, :blank)]
  expect causes(file_with([(2, leaf(middle_leaf, [120, 110]))])) == [(2, :corrupt)]
  expect causes(file_with([(3, leaf(middle_leaf, []))])) == [(3, :corrupt)]
  expect causes(file_with([])[..6 * 4096 + 100]) == [(6, :cut_off)]
}

test "a brief report counts the causes that it doesn't keep" {
  found = diagnose_bytes(file_with_torn([1, 3, 6]), Detail { causes: 2, complaints_each: 1 })
  expect found.causes.keys() == [1, 3] and found.blamed.list() == [1, 3, 6]
}

test "a file that's written to during the check is refused" {
  Fs.files["tree"] = file_with([])
  tree = tree_file.open("tree")
  io.open_to_write("tree").add("more")
  expect diagnose(tree, report.full) fails io.Error { reason: :changed, .. }
}
