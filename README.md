# Keep the Village Connected

A terminal game of securing and cutting network links. It's being built: see SPEC.md and NOTES.md.
