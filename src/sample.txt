# Sample tables. Copy this file to start your own. README.md explains each table.

[roots]
# root | meaning
# The dictionary keeps this order, which here is that of the Arabic alphabet.
ʾ-k-l   | eating
b-y-t   | dwelling
t-r-j-m | translating
j-l-s   | sitting
j-m-ʿ   | gathering
ḥ-k-m   | judging, ruling
kh-r-j  | going out
d-kh-l  | entering
d-r-s   | studying
dh-h-b  | going
s-k-n   | living somewhere, being still
s-l-m   | safety, peace
s-h-l   | ease
sh-r-b  | drinking
ṣ-gh-r  | smallness
ḍ-r-b   | striking
ṭ-l-b   | seeking
ẓ-h-r   | appearing
ʿ-l-m   | knowing
ʿ-m-l   | working
f-t-ḥ   | opening
f-h-m   | understanding
q-w-l   | saying
k-b-r   | greatness
k-t-b   | writing
m-l-k   | owning, ruling
n-s-w   | womanhood
w-ṣ-l   | joining, arriving
w-l-d   | giving birth

[prefixes]
# prefix | group | meaning
wa | conjunction | and
fa | conjunction | so, then
bi | preposition | with, by
li | preposition | for, to
ka | preposition | like
al | article     | the

[suffixes]
# suffix | group | meaning
u    | case       | nominative
a    | case       | accusative
i    | case       | genitive
un   | indefinite | indefinite, nominative
an   | indefinite | indefinite, accusative
in   | indefinite | indefinite, genitive
ī    | my         | my
ka   | owner      | your (m.)
ki   | owner      | your (f.)
hu   | owner      | his
hi   | owner      | his (after i)
hā   | owner      | her
nā   | owner      | our
kum  | owner      | your (pl.)
hum  | owner      | their
ūna  | plural     | plural (m.), nominative
ūn   | plural     | plural (m.), nominative
īna  | plural     | plural (m.), oblique
īn   | plural     | plural (m.), oblique
a    | feminine   | feminine
ah   | feminine   | feminine
at   | joined     | feminine
āt   | joined     | plural (f.)

[kinds]
# kind | layout
# A layout puts groups of affixes in order around STEM. A group with a ? may be left out.
noun, person     | conjunction? preposition? STEM case? owner?
noun, person     | conjunction? preposition? STEM my
noun, person     | conjunction? preposition? STEM indefinite
noun, person     | conjunction? preposition? article STEM case?
person           | conjunction? preposition? article? STEM plural
person           | conjunction? preposition? article? STEM feminine
person           | conjunction? preposition? STEM joined case? owner?
person           | conjunction? preposition? STEM joined my
person           | conjunction? preposition? STEM joined indefinite
person           | conjunction? preposition? article STEM joined case?

[patterns]
# name | shape | kind | description
fāʿil     | 1ā2i3    | person     | one who does it
mafʿūl    | ma12ū3   | person     | what it is done to
mafʿal    | ma12a3   | noun       | where it is done
mafʿil    | ma12i3   | noun       | where it is done
mifʿāl    | mi12ā3   | noun       | the tool for it
mufaʿʿil  | mu1a22i3 | person     | one who does it, form II
mufʿil    | mu12i3   | person     | one who does it, form IV
mufaʿlil  | mu1a23i4 | person     | one who does it, of four consonants
faʿīl     | 1a2ī3    | person     | adjective
faʿl      | 1a23     | noun       | basic noun
fiʿl      | 1i23     | noun       | basic noun
fuʿl      | 1u23     | noun       | basic noun
faʿal     | 1a2a3    | noun       | basic noun
faʿil     | 1a2i3    | noun       | basic noun
faʿāl     | 1a2ā3    | noun       | basic noun
fiʿāl     | 1i2ā3    | noun       | basic noun
tafʿīl    | ta12ī3   | noun       | verbal noun, form II
fuʿul     | 1u2u3    | noun       | broken plural
fuʿūl     | 1u2ū3    | noun       | broken plural, or verbal noun
fuʿʿāl    | 1u22ā3   | noun       | broken plural of fāʿil
ʾafʿāl    | ʾa12ā3   | noun       | broken plural
mafāʿil   | ma1ā2i3  | noun       | broken plural of places

[words]
# root | pattern | meaning
ʾ-k-l   | faʿl     | food
b-y-t   | faʿl     | house
b-y-t   | fuʿūl    | houses
t-r-j-m | mufaʿlil | translator
j-l-s   | fāʿil    | sitting, seated
j-l-s   | mafʿil   | council
j-l-s   | mafāʿil  | councils
j-m-ʿ   | fāʿil    | large mosque
j-m-ʿ   | mafʿūl   | total
j-m-ʿ   | faʿīl    | all, entire
ḥ-k-m   | fāʿil    | ruler
ḥ-k-m   | fuʿʿāl   | rulers
ḥ-k-m   | fuʿl     | judgment, rule
ḥ-k-m   | faʿal    | referee
ḥ-k-m   | faʿīl    | wise
kh-r-j  | mafʿal   | exit
kh-r-j  | mufʿil   | film director
kh-r-j  | fuʿūl    | departure
d-kh-l  | mafʿal   | entrance
d-kh-l  | faʿl     | income
d-kh-l  | fuʿūl    | entry
d-r-s   | faʿl     | lesson
d-r-s   | fuʿūl    | lessons
d-r-s   | mufaʿʿil | teacher
d-r-s   | mafāʿil  | schools
d-r-s   | tafʿīl   | teaching
dh-h-b  | faʿal    | gold
dh-h-b  | mafʿal   | school of thought
s-k-n   | fāʿil    | resident
s-k-n   | fuʿʿāl   | residents
s-k-n   | mafʿal   | home
s-l-m   | faʿāl    | peace
s-l-m   | faʿīl    | sound, unharmed
s-l-m   | mufʿil   | Muslim
s-h-l   | faʿl     | easy; a plain
sh-r-b  | faʿāl    | a drink
sh-r-b  | mafʿūl   | beverage
ṣ-gh-r  | faʿīl    | small
ḍ-r-b   | faʿl     | hitting; multiplication
ṭ-l-b   | fāʿil    | student
ṭ-l-b   | fuʿʿāl   | students
ṭ-l-b   | faʿal    | request
ṭ-l-b   | mafʿūl   | wanted
ẓ-h-r   | faʿl     | back
ẓ-h-r   | fuʿl     | noon
ʿ-l-m   | fiʿl     | knowledge, science
ʿ-l-m   | fuʿūl    | sciences
ʿ-l-m   | faʿal    | flag
ʿ-l-m   | ʾafʿāl   | flags
ʿ-l-m   | fāʿil    | scholar
ʿ-l-m   | mufaʿʿil | teacher
ʿ-l-m   | mafʿūl   | known
ʿ-l-m   | tafʿīl   | education
ʿ-m-l   | faʿal    | work
ʿ-m-l   | ʾafʿāl   | works, business
ʿ-m-l   | fāʿil    | worker
ʿ-m-l   | fuʿʿāl   | workers
ʿ-m-l   | mafʿal   | factory, laboratory
f-t-ḥ   | mifʿāl   | key
f-t-ḥ   | mafʿūl   | open
f-h-m   | faʿl     | understanding
f-h-m   | mafʿūl   | understood; a concept
q-w-l   | faʿl     | a saying
q-w-l   | ʾafʿāl   | sayings
k-b-r   | faʿīl    | big
k-t-b   | fiʿāl    | book
k-t-b   | fuʿul    | books
k-t-b   | fāʿil    | writer
k-t-b   | fuʿʿāl   | writers
k-t-b   | mafʿūl   | written; a letter
k-t-b   | mafʿal   | office, desk
k-t-b   | mafāʿil  | offices, desks
m-l-k   | faʿil    | king
m-l-k   | fuʿūl    | kings
m-l-k   | fāʿil    | owner
m-l-k   | fiʿl     | property
w-ṣ-l   | fuʿūl    | arrival
w-l-d   | faʿal    | boy
w-l-d   | ʾafʿāl   | boys, children
w-l-d   | fāʿil    | father
