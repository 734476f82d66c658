# A deck for practicing descriptions of people.
words: hat, glasses, beard, happy, sad, long hair, curly hair, earrings, scarf, young, bald, two eyes

Anna:  happy, long hair, young, earrings, two eyes
Ben:   sad, hat, beard, two eyes
Cleo:  happy, glasses, curly hair, young, two eyes
Dev:   happy, beard, glasses, bald, two eyes
Elif:  sad, long hair, glasses, two eyes
Femi:  happy, hat, young, two eyes
Greta: sad, curly hair, earrings, two eyes
Hugo:  sad, young, two eyes
Ines:  happy, hat, long hair, curly hair, two eyes
Jun:   sad, glasses, young, two eyes
Kofi:  happy, beard, curly hair, two eyes
Lena:  sad, hat, long hair, young, two eyes

never together: bald, long hair
never together: bald, curly hair
never together: happy, sad
