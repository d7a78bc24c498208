target,lessons
ç,2
x,2
