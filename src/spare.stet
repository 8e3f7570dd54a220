// Keeps a copy of the survey while its own file can't be saved.
import file_details
import io
import system { FileTime }
import ./survey { Survey }
import ./survey_file { ChangedElsewhere, SurveyFile }

// How many random hexadecimal digits are in a spare's name.
const tag_size = 6

// `file` is this run's spare, once it has tried to make one. It's the only file in `folder` that
// the run ever writes or removes, and only while it has what the run put there.
pub type Spare { folder: Path, survey_name: Text, file: SurveyFile? = none }

pub fn Spare.new(take folder: Path, take survey_name: Text) -> Spare {
  Spare { folder, survey_name }
}

// Returns the path of the spare, which now holds the survey.
pub fn Spare.save(edit self, survey: Survey) -> Path {
  claim never uses files except [Spare.make_folder, SurveyFile.save]
  claim if succeeds {
    last SurveyFile.save(file, written) returned _
      and identical(written, survey)
      and identical(file.path, result)
  }

  @make_folder()
  @write(survey) catch ChangedElsewhere {
    @file = none
    @write(survey)
  }
}

// A missing home folder isn't made, since that would be a write outside the folder of spares.
fn Spare.make_folder(self) {
  file_details.make_folder(@folder, 0o777) catch io.Error { reason: :exists, .. } {
    io.sync_parent(@folder)  // Whoever made it may have been killed before it was durable.
  }
}

fn Spare.write(edit self, survey: Survey) -> Path {
  if @file is none { @file = SurveyFile(@fresh_path()) }
  edit file = @file else panic("it was just set")
  file.save(survey)
  file.path
}

// With a counter, two runs could come to share a name after its file was moved away, and then
// couldn't tell their spares apart if they had made the same change.
fn Spare.fresh_path(self) -> Path {
  "{@folder}/{@survey_name}.{Random.below(1 << (4 * tag_size)).hex(tag_size)}.json"
}

// True if `fresh_path` could have given this name.
fn Spare.is_spare_name(self, name: Str) -> Bool {
  tag = name.strip_prefix("{@survey_name}.")?.strip_suffix(".json") else return false
  tag.size == tag_size and tag.bytes.all(byte => byte is '0'..='9' | 'a'..='f')
}

// Returns the names of this survey's spares, whichever run made them, ending with the one that was
// changed last. There are none if the folder can't be read.
pub fn Spare.list_all(self) -> List<Text> {
  claim never uses files except [files.read]

  names = io.list_names(@folder) catch _ { return [] }
  var undated = List<Text>(), dated = List<(FileTime, Text)>()
  for name in names.filter(each => @is_spare_name(each)) {
    found = io.stat("{@folder}/{name}") catch _ {
      undated.push(name)  // It may still have work in it.
      continue
    }

    if found is some(stat) and stat.kind is :file { dated.push((stat.modified, name)) }
  }

  undated + dated.sorted().map(((_, name)) => name)
}

// True if the spare is still as its last save left it.
pub fn Spare.is_intact(self) -> Bool { @file is some(file) and file.is_intact() }

// If this fails, the spare stays this run's, to be used again or removed later.
pub fn Spare.remove(edit self) {
  if @file is some(file) { file.remove() }
  @file = none
}
