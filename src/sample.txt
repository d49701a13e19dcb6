# Sample tables. Copy this file to start your own. README.md explains each table.

[roots]
# root | meaning
# The dictionary keeps this order, which here is that of the Arabic alphabet.
ʾ-k-l   | eating
b-y-t   | dwelling
t-r-j-m | translating
j-l-s   | sitting
j-m-ʿ   | gathering
ḥ-k-m   | judging, ruling
kh-r-j  | going out
d-kh-l  | entering
d-r-s   | studying
dh-h-b  | going
s-k-n   | living somewhere, being still
s-l-m   | safety, peace
s-h-l   | ease
sh-r-b  | drinking
ṣ-gh-r  | smallness
ḍ-r-b   | striking
ṭ-l-b   | seeking
ẓ-h-r   | appearing
ʿ-l-m   | knowing
ʿ-m-l   | working
f-t-ḥ   | opening
f-h-m   | understanding
q-w-l   | saying
k-b-r   | greatness
k-t-b   | writing
m-l-k   | owning, ruling
n-s-w   | womanhood
w-ṣ-l   | joining, arriving
w-l-d   | giving birth
