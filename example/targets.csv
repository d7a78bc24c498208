target,lessons,note
ç,5,as in ich
x,4,as in ach
yː,4,as in fühl
ʏ,3,as in Glück
øː,3,as in schön
p͡f,3,as in Pforte
ç t,3,as in nicht
ʃ p r,2,as in entsprang
