# When Silence Means Agreement

An HTTP proposal forum that treats silence as consent only after every affected group has had a
fair chance to read and object. SPEC.md describes it, and NOTES.md lists its rules.
