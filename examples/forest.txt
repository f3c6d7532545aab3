# A small study. Lines that begin with # are comments.
title: Animals of the forest
length: 12
streak: 2

[conditions]
quiet
rain
voices

[pictures]
jaguar.jpg
tapir.jpg
açaí.jpg
pirarucu.jpg
anaconda.jpg
capybara.jpg

[sounds]
howler-monkey.wav
toucan.wav
screaming-piha.wav
tree-frog.wav
cicada.wav
macaw.wav
