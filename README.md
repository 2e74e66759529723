# Two Left Feet

A rotation puzzle at a village dance, as a web page written in Stet. SPEC.md describes it.
