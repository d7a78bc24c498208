# Diction lesson excerpts

A command that chooses short passages from an opera role to exercise a singer's troublesome sounds,
and arranges them into lessons that spare the voice.
