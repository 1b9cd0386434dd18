// The things that can be wrong with a file, and how each is worded.
import ./page { Defect, Head, Pointer, Role }

pub type Side = previous | next

pub type Complaint =
  | defective(page: Int, defect: Defect)
  | header_behind(stamp: Int, newest: Int)
  | wrong_size(declared: Int, found: Int)
  | unusable_target(holder: Int, pointer: Pointer)
  | wrong_stamp(holder: Int, pointer: Pointer, found: Int)
  | wrong_role(holder: Int, pointer: Pointer, found: Role)
  | no_sibling(leaf: Int, side: Side)
  | unusable_sibling(leaf: Int, side: Side, sibling: Int)
  | wrong_sibling(leaf: Head, side: Side, sibling: Head)
  | orphan(page: Int, role: Role)

pub fn Complaint.describe(self) -> Text {
  match self {
    :defective(number, defect) => "page {number} {defect_text(defect)}"
    :header_behind(stamp, newest) =>
      "the header has stamp {stamp}, but the file has writes up to {newest}"
    :wrong_size(declared, found) =>
      "the header counts {declared.with_noun("page", "pages")}, but the file has {found}"
    :unusable_target(holder, pointer) =>
      "page {holder} can't reach {role_text(pointer.role)} at page {pointer.page}"
    :wrong_stamp(holder, pointer, found) =>
      "page {holder} expects page {pointer.page} to have stamp {pointer.stamp}, but it has {found}"
    :wrong_role(holder, pointer, found) => {
      expected = role_text(pointer.role)
      "page {holder} expects page {pointer.page} to be {expected}, but it's {role_text(found)}"
    }
    :no_sibling(leaf, side) => "page {leaf} names no {side} leaf, but there should be one"
    :unusable_sibling(leaf, side, sibling) =>
      "page {leaf} can't reach its {side} leaf at page {sibling}"
    :wrong_sibling(leaf, side, sibling) => {
      problem = sibling_problem(leaf, side, sibling)
      "page {leaf.number} has page {sibling.number} as its {side} leaf, but {problem}"
    }
    :orphan(number, role) => "nothing leads to page {number}, {role_text(role)}"
  }
}

fn sibling_problem(leaf: Head, side: Side, sibling: Head) -> Text {
  if not sibling.role.is_leaf() { return "that's {role_text(sibling.role)}" }
  link_back = match side {
    :previous => sibling.next
    :next => sibling.previous
  }

  if link_back != leaf.number { "that doesn't link back" } else { "their ranges don't meet" }
}

fn role_text(role: Role) -> Text {
  match role {
    :header => "the header"
    :node(0, keys) => "the leaf for {keys}"
    :node(level, keys) => "the level {level} branch for {keys}"
    :free(1) => "the last free page"
    :free(rank) => "free page {rank} from the end"
  }
}

fn defect_text(defect: Defect) -> Text {
  match defect {
    :missing => "is incomplete"
    :blank => "is all zeros"
    :torn => "fails its checksum"
    :misplaced(belongs_at) => "says that it's page {belongs_at}"
    :out_of_order(key) => "has key {key} out of order"
    :out_of_range(key) => "has key {key}, which is outside its range"
    :bad_layout => "doesn't follow the format"
  }
}
