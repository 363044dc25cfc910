# scatter
Turns scattered buffers into transfer lists that a fussy device will accept. NOTES.md has the rules.
