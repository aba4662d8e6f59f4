# jobcontrol
Sessions, process groups and terminal ownership for a small kernel, as a Stet package. SPEC.md says
what it's for, and NOTES.md has the rules that it keeps.
