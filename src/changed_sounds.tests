// Small tables with sound changes, which several modules' tests share.

pub const text = """
  [roots]
  d-r-s | studying
  dh-h-b | going
  z-w-r | visiting
  ʿ-w-r | having one eye
  q-w-l | saying
  k-t-b | writing
  m-r-r | passing
  [prefixes]
  al | article | the
  [suffixes]
  u | case | nominative
  i | case | genitive
  hu | owner | his
  a | third | he
  tu | first | I
  [kinds]
  noun | STEM case? owner?
  noun | article STEM case?
  past, past-long | STEM third
  past, past-short | STEM first
  [patterns]
  faʿala | 1a2a3 | past | past verb
  faʿl | 1a23 | noun | basic noun
  [words]
  d-r-s | faʿl | lesson
  q-w-l | faʿala | to say
  q-w-l | faʿl | a saying
  k-t-b | faʿala | to write
  m-r-r | faʿala | to pass
  [irregular]
  dhahab | dh-h-b | - | noun | gold
  [weak]
  ʿ-w-r | faʿala | 1a2i3 | past
  1-w-3 | faʿala | 1ā3 | past-long
  1-w-3 | faʿala | 1u3 | past-short
  1-2-2 | faʿala | 1a22 | past-long
  1-2-2 | faʿala | 1a2a2 | past-short
  [joins]
  al | article | ad | before d
  al | article | adh | before dh
  al | article | al | before d
  hu | owner | hi | after i
  """
