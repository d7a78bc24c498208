scene,seconds,effort,words,sounds
Introduction,2.5,3,Schon nahet sie sich!,ʃ oː n / ˈn aː ə t / z iː / z ɪ ç
,3,5,Ach rettet mich!,a x / ˈr ɛ t ə t / m ɪ ç
Aria,3.5,2,"Ich fühl es,",ɪ ç / f yː l / ɛ s
,5,4,wie dies Götterbild,v iː / d iː s / ˈɡ œ t ɐ b ɪ l t
