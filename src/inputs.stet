// Opens the files that a command reads, and words the refusal of one.
import file_trees
import io
import ./backup { Backup }
import ./origin { Origin }
import ./tree_file { TreeFile, Unusable }

// Which file a message is about. It needs naming only if the command was given two.
pub type Subject = only_file | damaged(name: Text) | backup(name: Text)

pub data Refused { subject: Subject, reason: Reason }

pub type Reason = unreadable(io.Error) | unusable(Unusable) | unfinished_name

pub fn Refused.text(self) -> Text {
  kind = if @subject is :backup(_) { "backup " } else { "" }
  name = match @subject {
    :only_file => ""
    :damaged(path) | :backup(path) => "\"{path}\": "
  }

  match @reason {
    :unreadable(failure) => "{kind}{failure}"  // An io.Error always names its file.
    :unusable(why) => "{kind}{name}{why.text}"
    :unfinished_name =>
      "{kind}{name}a save may remove a file with that name as unfinished, so rename it first"
  }
}

// What a rebuild reads.
pub data Inputs { damaged: TreeFile, backup: Backup? }

// Every read so far has agreed with these bytes. Having no backup is like having an empty one.
pub spec fn Inputs.holds(self, file_bytes: [u8], backup_bytes: [u8]) -> Bool {
  @damaged.holds(file_bytes) and match @backup {
    some(backup) => backup.tree.holds(backup_bytes)
    none => backup_bytes.is_empty()
  }
}

// The files have these bytes, and were examined with them.
pub spec fn Inputs.is_for(self, file_bytes: [u8], backup_bytes: [u8]) -> Bool {
  @holds(file_bytes, backup_bytes)
    and @damaged.knows_leaves(file_bytes)
    and if @backup is some(backup) { backup.is_for(file_bytes, backup_bytes) }
}

pub spec fn Inputs.has(self, origin: Origin) -> Bool { origin is :file or @backup is not none }

// Tells one of those files from all others, whatever names it goes by.
pub data Identity { subject: Subject, opened_as: io.Stat }

pub fn open_to_examine(path: Path) -> TreeFile { open_as(:only_file, path, is_for_rebuild: false) }

pub fn open_to_rebuild(path: Path, backup_path: Path? = none) -> Inputs {
  subject = damaged_subject(path.display(), has_backup: backup_path is not none)
  damaged = open_as(subject, path, is_for_rebuild: true)
  name = backup_path else return Inputs { damaged, backup: none }
  candidate = open_as(:backup(name.display()), name, is_for_rebuild: true)
  Inputs { backup: backup.accept(candidate, damaged), damaged }
}

// Returns the file that a page with this origin is in.
pub fn Inputs.tree_of(self, origin: Origin) -> read TreeFile {
  proved require @has(origin)

  if origin is :backup and @backup is some(backup) { backup.tree } else { @damaged }
}

pub fn Inputs.confirm_unchanged(self) {
  @damaged.confirm_unchanged()
  if @backup is some(backup) { backup.tree.confirm_unchanged() }
}

pub fn Inputs.identities(self) -> List<Identity> {
  subject = damaged_subject(@damaged.name(), has_backup: @backup is not none)
  damaged = Identity { subject, opened_as: @damaged.opened_as }
  backup = @backup else return [damaged]
  [damaged, Identity { subject: :backup(backup.tree.name()), opened_as: backup.tree.opened_as }]
}

fn damaged_subject(name: Str, has_backup: Bool) -> Subject {
  if has_backup { :damaged(name) } else { :only_file }
}

// Only a rebuild pins its files, since `check` has no memory to spare for that. An unfinished name
// stops only a rebuild too, since looking at such a file puts it at no risk.
fn open_as(subject: Subject, path: Path, is_for_rebuild: Bool) -> TreeFile {
  (tree, is_unfinished) = {
    (tree_file.open(path, is_pinned: is_for_rebuild), is_for_rebuild and has_unfinished_name(path))
  } catch e {
    match e {
      io.Error(failure) => fail Refused { subject, reason: :unreadable(failure) }
      Unusable(why) => fail Refused { subject, reason: :unusable(why) }
    }
  }

  if is_unfinished { fail Refused { subject, reason: :unfinished_name } }
  tree
}

// The danger: the input is named like the hidden file of some save, so the next save to that name
// would remove it as a leftover, even if another run makes it. This goes by the input's real path,
// which can't always be found, so `safeguards` checks this run's own hidden name without it.
fn has_unfinished_name(input: Path) -> Bool {
  // There's no real path without /proc, or for a file in /dev/fd that has lost its name.
  real_path = io.real_path(input) catch io.Error { reason: :missing, .. } { return false }
  name = real_path.split('/').last() else panic("a split has at least one part")
  file_trees.is_unfinished(name)
}
