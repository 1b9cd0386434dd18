// The things that can be wrong with a file, and how each is worded.
import ./page { Defect, Link, Role }

pub type Complaint =
  | defective(page: Int, defect: Defect)
  | header_behind(stamp: Int, newest: Int)
  | wrong_size(declared: Int, found: Int)
  | unusable_target(holder: Int, link: Link)
  | wrong_stamp(holder: Int, link: Link, found: Int)
  | wrong_role(holder: Int, link: Link, found: Role)

pub fn Complaint.describe(self) -> Text {
  match self {
    :defective(number, defect) => "page {number} {defect_text(defect)}"
    :header_behind(stamp, newest) =>
      "the header has stamp {stamp}, but the file has writes up to {newest}"
    :wrong_size(declared, found) =>
      "the header counts {declared.with_noun("page", "pages")}, but the file has {found}"
    :unusable_target(holder, link) =>
      "page {holder} can't reach {role_text(link.role)} at page {link.page}"
    :wrong_stamp(holder, link, found) =>
      "page {holder} expects page {link.page} to have stamp {link.stamp}, but it has {found}"
    :wrong_role(holder, link, found) => {
      expected = role_text(link.role)
      "page {holder} expects page {link.page} to be {expected}, but it's {role_text(found)}"
    }
  }
}

fn role_text(role: Role) -> Text {
  match role {
    :header => "the header"
    :node(0, keys) => "the leaf for {keys}"
    :node(level, keys) => "the level {level} branch for {keys}"
    :free(1) => "the last free page"
    :free(rank) => "free page {rank} from the end"
  }
}

fn defect_text(defect: Defect) -> Text {
  match defect {
    :missing => "is incomplete"
    :blank => "is all zeros"
    :torn => "fails its checksum"
    :misplaced(belongs_at) => "says that it's page {belongs_at}"
    :out_of_order(key) => "has key {key} out of order"
    :out_of_range(key) => "has key {key}, which is outside its range"
    :bad_layout => "doesn't follow the format"
  }
}
