// Where tables come from. This is the only module that touches files, and it only reads them.
import io
import ./region { Region }
import ./samples { Sample }
import ./table_file { BadTable }

pub fn load(path: Path) -> Region {
  text = io.read_text(path) catch e { fail BadTable { message: e.unquoted() } }
  table_file.parse(text) catch e {
    fail BadTable { message: "{path.display().replace("/./", "/")}: {e.message}" }
  }
}

// A file is one in the working folder.
pub type Source = sample(Sample) | file(name: Text)

pub fn Source.open(self) -> Region {
  match self {
    :sample(sample) => sample.region()
    :file(name) => load("./{name}")
  }
}

pub fn sample_sources() -> List<Source> { Sample.all.map(sample => Source.sample(sample)) }

// Reading a named pipe could wait for ever, so only files and links are offered.
pub fn file_sources() -> List<Source> {
  io.list(".")
    .filter(
      entry => entry.stat.kind is :file | :link and entry.name.lower_ascii().ends_with(".csv")
    )
    .map(entry => Source.file(entry.name))
}
