# Sample tables. Copy this file to start your own. README.md explains each table.

[keys]
# key | letter
A | ā
I | ī
U | ū
H | ḥ
S | ṣ
D | ḍ
T | ṭ
Z | ẓ
' | ʾ
3 | ʿ
# Only the first key for a letter is shown on the screen. These help with pasted words.
` | ʿ
‘ | ʿ
ʻ | ʿ
’ | ʾ
ʼ | ʾ

[roots]
# root | meaning
# The dictionary keeps this order, which here is that of the Arabic alphabet.
ʾ-k-l   | eating
b-y-t   | dwelling
t-r-j-m | translating
j-l-s   | sitting
j-m-ʿ   | gathering
ḥ-k-m   | judging, ruling
kh-r-j  | going out
d-kh-l  | entering
d-r-s   | studying
dh-h-b  | going
r-m-y   | throwing
r-w-y   | telling
z-w-r   | visiting
s-k-n   | living somewhere, being still
s-l-m   | safety, peace
s-h-l   | ease
s-y-r   | traveling
sh-r-b  | drinking
ṣ-gh-r  | smallness
ḍ-r-b   | striking
ṭ-l-b   | seeking
ẓ-h-r   | appearing
ʿ-l-m   | knowing
ʿ-m-l   | working
f-t-ḥ   | opening
f-h-m   | understanding
q-w-l   | saying
k-b-r   | greatness
k-t-b   | writing
m-r-r   | passing
m-sh-y  | walking
m-l-k   | owning, ruling
n-s-w   | womanhood
w-ṣ-l   | joining, arriving
w-f-y   | keeping faith
w-l-d   | giving birth

[prefixes]
# prefix | group | meaning
wa | conjunction | and
fa | conjunction | so, then
bi | preposition | with, by
li | preposition | for, to
ka | preposition | like
al | article     | the
sa | future      | will
ya | subject     | he
ta | subject     | she
ta | subject     | you (m.)
ʾa | subject     | I
na | subject     | we
ya | subjects    | they (m.)
ta | subjects    | you (pl.)
yu | subject-u   | he
tu | subject-u   | she
tu | subject-u   | you (m.)
ʾu | subject-u   | I
nu | subject-u   | we
yu | subjects-u  | they (m.)
tu | subjects-u  | you (pl.)

[suffixes]
# suffix | group | meaning
u    | case       | nominative
a    | case       | accusative
i    | case       | genitive
un   | indefinite | indefinite, nominative
an   | indefinite | indefinite, accusative
in   | indefinite | indefinite, genitive
ī    | my         | my
ka   | owner      | your (m.)
ki   | owner      | your (f.)
hu   | owner      | his
hā   | owner      | her
nā   | owner      | our
kum  | owner      | your (pl.)
hum  | owner      | their
ūna  | plural     | plural (m.), nominative
ūn   | plural     | plural (m.), nominative
īna  | plural     | plural (m.), oblique
īn   | plural     | plural (m.), oblique
a    | feminine   | feminine
ah   | feminine   | feminine
at   | joined     | feminine
āt   | joined     | plural (f.)
a    | person-3   | he
at   | person-3   | she
ū    | person-3   | they (m.)
ā    | person-3-y | he
at   | person-3-y | she
aw   | person-3-y | they (m.)
tu   | person-1-2 | I
nā   | person-1-2 | we
ta   | person-1-2 | you (m.)
ti   | person-1-2 | you (f.)
tum  | person-1-2 | you (pl.)
u    | mood       | indicative
a    | mood       | subjunctive
ī    | mood-y     | indicative
iya  | mood-y     | subjunctive
ūna  | moods      | plural, indicative
ū    | moods      | plural, subjunctive or jussive
nī   | object     | me
ka   | object     | you (m.)
ki   | object     | you (f.)
hu   | object     | him, it
hā   | object     | her, it
nā   | object     | us
hum  | object     | them

[kinds]
# kind | layout
# A layout puts groups of affixes in order around STEM. A group with a ? may be left out.
# A kind's first layout gives the form under which its words are listed.
noun, person     | conjunction? preposition? STEM case? owner?
noun, person     | conjunction? preposition? STEM my
noun, person     | conjunction? preposition? STEM indefinite
noun, person     | conjunction? preposition? article STEM case?
person           | conjunction? preposition? article? STEM plural
person, feminine | conjunction? preposition? article? STEM feminine
person, feminine | conjunction? preposition? STEM joined case? owner?
person, feminine | conjunction? preposition? STEM joined my
person, feminine | conjunction? preposition? STEM joined indefinite
person, feminine | conjunction? preposition? article STEM joined case?
past, past-long  | conjunction? STEM person-3 object?
past, past-short | conjunction? STEM person-1-2 object?
past-y           | conjunction? STEM person-3-y object?
present          | conjunction? future? subject STEM mood object?
present          | conjunction? future? subjects STEM moods object?
present-y        | conjunction? future? subject STEM mood-y object?
present-y        | conjunction? future? subjects STEM moods object?
present-u        | conjunction? future? subject-u STEM mood object?
present-u        | conjunction? future? subjects-u STEM moods object?

[patterns]
# name | shape | kind | description
faʿala    | 1a2a3    | past       | past verb, form I
faʿila    | 1a2i3    | past       | past verb, form I
fuʿila    | 1u2i3    | past       | past verb, form I, passive
faʿʿala   | 1a22a3   | past       | past verb, form II
ʾafʿala   | ʾa12a3   | past       | past verb, form IV
tafaʿʿala | ta1a22a3 | past       | past verb, form V
istafʿala | ista12a3 | past       | past verb, form X
faʿlala   | 1a23a4   | past       | past verb, of four consonants
yafʿulu   | 12u3     | present    | present verb, form I
yafʿilu   | 12i3     | present    | present verb, form I
yafʿalu   | 12a3     | present    | present verb, form I
yufaʿʿilu | 1a22i3   | present-u  | present verb, form II
fāʿil     | 1ā2i3    | person     | one who does it
mafʿūl    | ma12ū3   | person     | what it is done to
mafʿal    | ma12a3   | noun       | where it is done
mafʿil    | ma12i3   | noun       | where it is done
mifʿāl    | mi12ā3   | noun       | the tool for it
mufaʿʿil  | mu1a22i3 | person     | one who does it, form II
mufʿil    | mu12i3   | person     | one who does it, form IV
mufaʿlil  | mu1a23i4 | person     | one who does it, of four consonants
faʿīl     | 1a2ī3    | person     | adjective
faʿl      | 1a23     | noun       | basic noun
fiʿl      | 1i23     | noun       | basic noun
fuʿl      | 1u23     | noun       | basic noun
faʿal     | 1a2a3    | noun       | basic noun
faʿil     | 1a2i3    | noun       | basic noun
faʿāl     | 1a2ā3    | noun       | basic noun
fiʿāl     | 1i2ā3    | noun       | basic noun
tafʿīl    | ta12ī3   | noun       | verbal noun, form II
fiʿāla    | 1i2ā3    | feminine   | the craft or activity
mafʿala   | ma12a3   | feminine   | where it is done
fāʿila    | 1ā2i3    | feminine   | thing that does it
fuʿul     | 1u2u3    | noun       | broken plural
fuʿūl     | 1u2ū3    | noun       | broken plural, or verbal noun
fuʿʿāl    | 1u22ā3   | noun       | broken plural of fāʿil
ʾafʿāl    | ʾa12ā3   | noun       | broken plural
mafāʿil   | ma1ā2i3  | noun       | broken plural of places

[words]
# root | pattern | meaning
ʾ-k-l   | faʿala    | to eat
ʾ-k-l   | yafʿulu   | to eat
ʾ-k-l   | faʿl      | food
b-y-t   | faʿl      | house
b-y-t   | fuʿūl     | houses
t-r-j-m | faʿlala   | to translate
t-r-j-m | mufaʿlil  | translator
j-l-s   | faʿala    | to sit
j-l-s   | yafʿilu   | to sit
j-l-s   | fāʿil     | sitting, seated
j-l-s   | mafʿil    | council
j-l-s   | mafāʿil   | councils
j-m-ʿ   | faʿala    | to gather
j-m-ʿ   | yafʿalu   | to gather
j-m-ʿ   | fāʿil     | large mosque
j-m-ʿ   | mafʿūl    | total
j-m-ʿ   | faʿīl     | all, entire
j-m-ʿ   | fāʿila    | university
ḥ-k-m   | faʿala    | to judge, to rule
ḥ-k-m   | yafʿulu   | to judge, to rule
ḥ-k-m   | fāʿil     | ruler
ḥ-k-m   | fuʿʿāl    | rulers
ḥ-k-m   | fuʿl      | judgment, rule
ḥ-k-m   | faʿal     | referee
ḥ-k-m   | faʿīl     | wise
ḥ-k-m   | mafʿala   | court of law
kh-r-j  | faʿala    | to go out
kh-r-j  | yafʿulu   | to go out
kh-r-j  | ʾafʿala   | to take out
kh-r-j  | tafaʿʿala | to graduate
kh-r-j  | istafʿala | to extract
kh-r-j  | mafʿal    | exit
kh-r-j  | mufʿil    | film director
kh-r-j  | fuʿūl     | departure
d-kh-l  | faʿala    | to enter
d-kh-l  | yafʿulu   | to enter
d-kh-l  | mafʿal    | entrance
d-kh-l  | faʿl      | income
d-kh-l  | fuʿūl     | entry
d-r-s   | faʿala    | to study
d-r-s   | yafʿulu   | to study
d-r-s   | faʿʿala   | to teach
d-r-s   | yufaʿʿilu | to teach
d-r-s   | faʿl      | lesson
d-r-s   | fuʿūl     | lessons
d-r-s   | mufaʿʿil  | teacher
d-r-s   | mafāʿil   | schools
d-r-s   | tafʿīl    | teaching
d-r-s   | mafʿala   | school
d-r-s   | fiʿāla    | study
dh-h-b  | faʿala    | to go
dh-h-b  | yafʿalu   | to go
dh-h-b  | faʿal     | gold
dh-h-b  | mafʿal    | school of thought
r-m-y   | faʿala    | to throw
r-m-y   | yafʿilu   | to throw
r-w-y   | faʿala    | to tell
r-w-y   | yafʿilu   | to tell
z-w-r   | faʿala    | to visit
z-w-r   | yafʿulu   | to visit
s-k-n   | faʿala    | to live somewhere
s-k-n   | yafʿulu   | to live somewhere
s-k-n   | fāʿil     | resident
s-k-n   | fuʿʿāl    | residents
s-k-n   | mafʿal    | home
s-l-m   | faʿʿala   | to greet; to hand over
s-l-m   | istafʿala | to surrender
s-l-m   | faʿāl     | peace
s-l-m   | faʿīl     | sound, unharmed
s-l-m   | mufʿil    | Muslim
s-h-l   | faʿl      | easy; a plain
s-y-r   | faʿala    | to travel
s-y-r   | yafʿilu   | to travel
sh-r-b  | faʿila    | to drink
sh-r-b  | yafʿalu   | to drink
sh-r-b  | faʿāl     | a drink
sh-r-b  | mafʿūl    | beverage
ṣ-gh-r  | faʿīl     | small
ḍ-r-b   | faʿala    | to hit
ḍ-r-b   | yafʿilu   | to hit
ḍ-r-b   | faʿl      | hitting; multiplication
ṭ-l-b   | faʿala    | to ask for
ṭ-l-b   | yafʿulu   | to ask for
ṭ-l-b   | fāʿil     | student
ṭ-l-b   | fuʿʿāl    | students
ṭ-l-b   | faʿal     | request
ṭ-l-b   | mafʿūl    | wanted
ẓ-h-r   | faʿala    | to appear
ẓ-h-r   | yafʿalu   | to appear
ẓ-h-r   | faʿl      | back
ẓ-h-r   | fuʿl      | noon
ʿ-l-m   | faʿila    | to know
ʿ-l-m   | yafʿalu   | to know
ʿ-l-m   | faʿʿala   | to teach
ʿ-l-m   | yufaʿʿilu | to teach
ʿ-l-m   | tafaʿʿala | to learn
ʿ-l-m   | fiʿl      | knowledge, science
ʿ-l-m   | fuʿūl     | sciences
ʿ-l-m   | faʿal     | flag
ʿ-l-m   | ʾafʿāl    | flags
ʿ-l-m   | fāʿil     | scholar
ʿ-l-m   | mufaʿʿil  | teacher
ʿ-l-m   | mafʿūl    | known
ʿ-l-m   | tafʿīl    | education
ʿ-m-l   | faʿila    | to work
ʿ-m-l   | yafʿalu   | to work
ʿ-m-l   | istafʿala | to use
ʿ-m-l   | faʿal     | work
ʿ-m-l   | ʾafʿāl    | works, business
ʿ-m-l   | fāʿil     | worker
ʿ-m-l   | fuʿʿāl    | workers
ʿ-m-l   | mafʿal    | factory, laboratory
f-t-ḥ   | faʿala    | to open
f-t-ḥ   | yafʿalu   | to open
f-t-ḥ   | mifʿāl    | key
f-t-ḥ   | mafʿūl    | open
f-h-m   | faʿila    | to understand
f-h-m   | yafʿalu   | to understand
f-h-m   | faʿl      | understanding
f-h-m   | mafʿūl    | understood; a concept
q-w-l   | faʿala    | to say
q-w-l   | yafʿulu   | to say
q-w-l   | faʿl      | a saying
q-w-l   | ʾafʿāl    | sayings
k-b-r   | faʿīl     | big
k-t-b   | faʿala    | to write
k-t-b   | yafʿulu   | to write
k-t-b   | fuʿila    | to be written
k-t-b   | fiʿāl     | book
k-t-b   | fuʿul     | books
k-t-b   | fāʿil     | writer
k-t-b   | fuʿʿāl    | writers
k-t-b   | mafʿūl    | written; a letter
k-t-b   | mafʿal    | office, desk
k-t-b   | mafāʿil   | offices, desks
k-t-b   | mafʿala   | library, bookshop
k-t-b   | fiʿāla    | writing
m-r-r   | faʿala    | to pass
m-r-r   | yafʿulu   | to pass
m-sh-y  | faʿala    | to walk
m-sh-y  | yafʿilu   | to walk
m-l-k   | faʿala    | to own
m-l-k   | yafʿilu   | to own
m-l-k   | faʿil     | king
m-l-k   | fuʿūl     | kings
m-l-k   | fāʿil     | owner
m-l-k   | fiʿl      | property
m-l-k   | mafʿala   | kingdom
w-ṣ-l   | faʿala    | to arrive
w-ṣ-l   | yafʿilu   | to arrive
w-ṣ-l   | fuʿūl     | arrival
w-f-y   | faʿala    | to keep faith
w-f-y   | yafʿilu   | to keep faith
w-l-d   | fuʿila    | to be born
w-l-d   | faʿal     | boy
w-l-d   | ʾafʿāl    | boys, children
w-l-d   | fāʿil     | father
w-l-d   | fiʿāla    | birth

[irregular]
# form | root | pattern | kind | meaning
# The form takes its kind's affixes. Write - if it belongs to no pattern.
qāʾil | q-w-l | fāʿil  | person | speaker
maqāl | q-w-l | mafʿal | noun   | article, essay
nisāʾ | n-s-w | -      | noun   | women
mīlād | w-l-d | mifʿāl | noun   | time of birth

[weak]
# roots | pattern | shape | kind
# A root that fits takes these shapes and kinds on the pattern, and not the regular one.
# The earliest roots that fit win. These rows cover only some roots and patterns, so check the
# family of any weak root that you add.
# Roots that begin with w and end in y: yafī. Their past, wafā, comes from the next rows.
w-2-y | yafʿilu | 2     | present-y
# Roots that end in y: ramā, ramaytu, yarmī. They come before the hollow roots, since r-w-y keeps
# its w: rawā, rawaytu, yarwī.
1-2-y | faʿala  | 1a2   | past-y
1-2-y | faʿala  | 1a2a3 | past-short
1-2-y | yafʿilu | 12    | present-y
# Hollow roots: qāla, qultu, yaqūlu, and sāra, sirtu, yasīru.
1-w-3 | faʿala  | 1ā3   | past-long
1-w-3 | faʿala  | 1u3   | past-short
1-w-3 | yafʿulu | 1ū3   | present
1-y-3 | faʿala  | 1ā3   | past-long
1-y-3 | faʿala  | 1i3   | past-short
1-y-3 | yafʿilu | 1ī3   | present
# Doubled roots: marra, marartu, yamurru.
1-2-2 | faʿala  | 1a22  | past-long
1-2-2 | faʿala  | 1a2a2 | past-short
1-2-2 | yafʿulu | 1u22  | present
# Roots that begin with w: yaṣilu. Their past, waṣala, is regular.
w-2-3 | yafʿilu | 2i3   | present

[joins]
# affix | group | becomes | sounds
# The article takes the sound of a sun letter. The longest sound decides, so sh isn't read as s.
al  | article | at  | before t
al  | article | ath | before th
al  | article | ad  | before d
al  | article | adh | before dh
al  | article | ar  | before r
al  | article | az  | before z
al  | article | as  | before s
al  | article | ash | before sh
al  | article | aṣ  | before ṣ
al  | article | aḍ  | before ḍ
al  | article | aṭ  | before ṭ
al  | article | aẓ  | before ẓ
al  | article | an  | before n
# Many books write al before the sun letters too. Before l, both ways are the same.
al  | article | al  | before t th d dh r z s sh ṣ ḍ ṭ ẓ l n
hu  | owner   | hi  | after i ī y
hum | owner   | him | after i ī y
hu  | object  | hi  | after i ī y
hum | object  | him | after i ī y
