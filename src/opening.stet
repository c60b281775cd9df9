// Where tables come from. This is the only module that touches files, and it only reads them.
import io
import ./region { Region }
import ./samples { Sample }
import ./table_file { BadTable }

// A signal may stop the view at any point, and such code can't call `io` except through a port.
port Files {
  read(path: Path) within forever -> ok(Text) | failed(reason: Text)
  list() within forever -> ok(names: List<Text>) | failed(reason: Text)
}

type RealFiles {}

RealFiles is Files {
  fn read(self, path: Path) -> Files.read {
    :ok(io.read_text(path) catch e { return :failed(e.unquoted()) })
  }

  // Reading a named pipe could wait for ever, so only files and links are offered.
  fn list(self) -> Files.list {
    entries = io.list(".") catch e { return :failed(e.unquoted()) }
    :ok(entries.filter(entry => entry.stat.kind is :file | :link).map(entry => entry.name))
  }
}

default Files = RealFiles {}

const interrupted = "the wait was interrupted"

pub fn load(path: Path) -> Region {
  text = match take Files.read(path) {
    :ok(text) => text
    :failed(reason) => fail BadTable { message: reason }
    :timed_out | :canceled | :malformed => fail BadTable { message: interrupted }
  }

  table_file.parse(text) catch e {
    fail BadTable { message: "{path.display().replace("/./", "/")}: {e.message}" }
  }
}

// A file is one in the working folder.
pub type Source = sample(Sample) | file(name: Text)

pub fn Source.open(self) -> Region {
  match self {
    :sample(sample) => sample.region()
    :file(name) => load("./{name}")
  }
}

pub fn sample_sources() -> List<Source> { Sample.all.map(sample => Source.sample(sample)) }

pub data BadFolder { message: Text }

pub fn file_sources() -> List<Source> {
  names = match take Files.list() {
    :ok(names) => names
    :failed(reason) => fail BadFolder { message: reason }
    :timed_out | :canceled | :malformed => fail BadFolder { message: interrupted }
  }

  names.filter(name => name.lower_ascii().ends_with(".csv")).map(name => Source.file(name))
}
