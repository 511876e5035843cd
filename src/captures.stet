// Finds the saved manifests, puts them in order and reads them one at a time.
import io
import printf
import ./attributes { Invalid }
import ./manifest { Manifest }
import ./mpd

const media_extensions = [
  "aac", "cmfa", "cmft", "cmfv", "jpeg", "jpg", "m4a", "m4f", "m4i", "m4s", "m4v", "mp4", "png",
  "ts", "ttml", "vtt", "webm",
]

// Only the file's own name counts, and not its folder's.
fn is_patch_name(name: Str) -> Bool {
  (name.cut_last('/').1 else name).lower_ascii().contains(".mpp")
}

// wget saves later copies as main.mpd.1, and keeps a query in the name. A patch counts too, so that
// it's refused and not passed over.
fn is_manifest_name(name: Str) -> Bool {
  lower = name.lower_ascii()
  words = lower.cut('?').0.split('.').filter(part => part.to_u64() is none)
  if words.last() is some(extension) and media_extensions.has(extension) { return false }
  if name.starts_with(".") { return false }
  lower.contains(".mpd") or lower.ends_with(".xml") or is_patch_name(name)
}

// Sorts 2.mpd before 10.mpd, and main.mpd before main-1.mpd.
fn order_key(name: Str) -> List<(Int, List<u8>)> {
  stem = name.trim_suffix(".mpd").trim_suffix(".xml")
  stem.bytes.chunks_by(byte => byte.is_digit()).map(chunk => {
    if not chunk[0].is_digit() { return (Int.max_value(), copy chunk) }
    digits = chunk[chunk.skip(0, "0")..]
    (digits.size, copy digits)
  })
}

data Capture { name: Text, path: Path }

data NoManifests {}

fn list(path: Path, name: Str, is_only_operand: Bool) -> List<Capture> {
  if io.stat(path)?.kind != :folder { return [Capture { name, path }] }

  files =
    io.list_names(path).filter(file => is_manifest_name(file)).sorted_by(file => order_key(file))
  if files.is_empty() { fail NoManifests {} }
  files.map(file => Capture {
    name: if is_only_operand { file } else { "{name.trim_suffix("/")}/{file}" },
    path: "{path}/{file}",
  })
}

data Patch {}

fn refuse_patch(name: Str) {
  if is_patch_name(name) { fail Patch {} }
}

pub data Operand { name: Text, path: Path }

fn complain(message: Str) {
  io.print_error("continuity: {printf.replace_control_chars(message)}")
}

// Calls `visit` with each manifest's name and contents. Any that can't be read is reported on
// standard error and skipped, since one bad capture shouldn't hide the rest. Returns how many were.
pub fn each_manifest<E>(operands: [Operand], visit: fn(Str, Manifest) fails E) -> Size {
  claim if succeeds {
    (result > 0)
      == (list failed _ or refuse_patch failed _ or io.read failed _ or mpd.read failed _)
  }

  var failures: Size = 0, reader = mpd.Reader()
  for operand in operands {
    captures = list(operand.path, operand.name, operands.size == 1) catch e {
      complain(match e {
        NoManifests(_) => "{operand.name}: it has no .mpd or .xml files"
        io.Error(error) => error.unquoted()
      })

      failures += 1
      continue
    }

    for capture in captures {
      manifest = {
        refuse_patch(capture.name)
        reader.read_next(io.read(capture.path))
      } catch e {
        complain(match e {
          Patch(_) => "{capture.name}: patches aren't applied"
          Invalid(invalid) => "{capture.name}:{invalid.line}: {invalid.message}"
          io.Error(error) => error.unquoted()
        })

        failures += 1
        continue
      }

      visit(capture.name, manifest)
    }
  }

  failures
}
