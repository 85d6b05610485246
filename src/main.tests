// The tests in end_to_end/ run the real main on a simulated machine, with the real Python parser.
// That folder has a file for each subject.
import server/scenarios { write_file }

pub fn with_files(files: [(Str, Str)], scene: fn()) {
  scenarios.run(main, autostart: false, () => {
    for (name, text) in files { write_file(name, text) }
    scene()
  })
}
