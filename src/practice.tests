import file_details
import system { FakeDisk }

with Fs, Disk, FileInfo, FileControl = FakeDisk.new()

type Mode = Int where 0 <= it <= 0o777

fn mode_at(path: Path) -> Int? { file_details.metadata(path, follow: false)?.mode }

test "whatever a course's modes are, its copy can be read, written and run, and they're kept" (
  file_mode: Mode,
  folder_mode: Mode,
) {
  // The course may be someone else's, so its owner's rights say nothing about the learner's.
  Fs.ignores_modes = true
  Fs.files["course/folder/file"] = copy "7 Oak St".bytes
  file_details.chmod("course/folder/file", file_mode)
  file_details.chmod("course/folder", folder_mode)
  io.make_folders("copy")
  copy_files("course", "copy")

  could_run = (file_mode & 0o111) != 0
  expect mode_at("copy/folder/file").map(mode => mode >> 6) == if could_run { 7 } else { 6 }
  expect mode_at("copy/folder").map(mode => mode >> 6) == 7
  expect io.read_text("copy/folder/file") == "7 Oak St"
  expect mode_at("course/folder/file") == file_mode and mode_at("course/folder") == folder_mode
}
