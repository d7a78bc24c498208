scene,seconds,effort,words,sounds
No. 1 Introduction,4,4,Zu Hilfe! Zu Hilfe!,t͡s uː / ˈh ɪ l f ə / t͡s uː / ˈh ɪ l f ə
,2.5,3,"Sonst bin ich verloren,",z ɔ n s t / b ɪ n / ɪ ç / f ɛ ɐ ˈl oː r ə n
,5,4,der listigen Schlange zum Opfer erkoren.,d eː ɐ / ˈl ɪ s t ɪ ɡ ə n / ˈʃ l a ŋ ə / t͡s ʊ m / ˈɔ p͡f ɐ / ɛ ɐ ˈk oː r ə n
,3,4,Barmherzige Götter!,b a r m ˈh ɛ r t͡s ɪ ɡ ə / ˈɡ œ t ɐ
,2.5,3,Schon nahet sie sich!,ʃ oː n / ˈn aː ə t / z iː / z ɪ ç
,3,5,Ach rettet mich!,a x / ˈr ɛ t ə t / m ɪ ç
,3,5,Ach schützet mich!,a x / ˈʃ ʏ t͡s ə t / m ɪ ç
No. 3 Aria,8,4,"Dies Bildnis ist bezaubernd schön,",d iː s / ˈb ɪ l t n ɪ s / ɪ s t / b ə ˈt͡s aʊ b ɐ n t / ʃ øː n
,7,4,wie noch kein Auge je gesehn.,v iː / n ɔ x / k aɪ n / ˈaʊ ɡ ə / j eː / ɡ ə ˈz eː n
,3.5,2,"Ich fühl es,",ɪ ç / f yː l / ɛ s
,5,4,wie dies Götterbild,v iː / d iː s / ˈɡ œ t ɐ b ɪ l t
,8,3,mein Herz mit neuer Regung füllt.,m aɪ n / h ɛ r t͡s / m ɪ t / ˈn ɔʏ ɐ / ˈr eː ɡ ʊ ŋ / f ʏ l t
,,,,
,6,2,"Dies Etwas kann ich zwar nicht nennen,",d iː s / ˈɛ t v a s / k a n / ɪ ç / t͡s v aː r / n ɪ ç t / ˈn ɛ n ə n
,7,3,doch fühl ich's hier wie Feuer brennen.,d ɔ x / f yː l / ɪ ç s / h iː ɐ / v iː / ˈf ɔʏ ɐ / ˈb r ɛ n ə n
,7,2,Soll die Empfindung Liebe sein?,z ɔ l / d iː / ɛ m ˈp͡f ɪ n d ʊ ŋ / ˈl iː b ə / z aɪ n
,8,4,"Ja, ja, die Liebe ist's allein.",j aː / j aː / d iː / ˈl iː b ə / ɪ s t͡s / a ˈl aɪ n
,,,,
,6,3,O wenn ich sie nur finden könnte!,oː / v ɛ n / ɪ ç / z iː / n uː ɐ / ˈf ɪ n d ə n / ˈk œ n t ə
,6,4,O wenn sie doch schon vor mir stände!,oː / v ɛ n / z iː / d ɔ x / ʃ oː n / f oː ɐ / m iː ɐ / ˈʃ t ɛ n d ə
,8,3,"Ich würde, würde, warm und rein,",ɪ ç / ˈv ʏ r d ə / ˈv ʏ r d ə / v a r m / ʊ n t / r aɪ n
,3,1,was würde ich?,v a s / ˈv ʏ r d ə / ɪ ç
,,,,
,6,3,Ich würde sie voll Entzücken,ɪ ç / ˈv ʏ r d ə / z iː / f ɔ l / ɛ n t ˈt͡s ʏ k ə n
,7,4,"an diesen heißen Busen drücken,",a n / ˈd iː z ə n / ˈh aɪ s ə n / ˈb uː z ə n / ˈd r ʏ k ə n
,8,5,und ewig wäre sie dann mein.,ʊ n t / ˈeː v ɪ ç / ˈv ɛː r ə / z iː / d a n / m aɪ n
"No. 8 Finale, at the temples",3.5,1,Die Weisheitslehre dieser Knaben,d iː / ˈv aɪ s h aɪ t͡s l eː r ə / ˈd iː z ɐ / ˈk n aː b ə n
,3.5,2,sei ewig mir ins Herz gegraben.,z aɪ / ˈeː v ɪ ç / m iː ɐ / ɪ n s / h ɛ r t͡s / ɡ ə ˈɡ r aː b ə n
,2,1,Wo bin ich nun?,v oː / b ɪ n / ɪ ç / n uː n
,2,1,Was wird mit mir?,v a s / v ɪ r t / m ɪ t / m iː ɐ
,3,2,Ist dies der Sitz der Götter hier?,ɪ s t / d iː s / d eː ɐ / z ɪ t͡s / d eː ɐ / ˈɡ œ t ɐ / h iː ɐ
,4.5,2,"Es zeigen die Pforten, es zeigen die Säulen,",ɛ s / ˈt͡s aɪ ɡ ə n / d iː / ˈp͡f ɔ r t ə n / ɛ s / ˈt͡s aɪ ɡ ə n / d iː / ˈz ɔʏ l ə n
,5,2,dass Klugheit und Arbeit und Künste hier weilen.,d a s / ˈk l uː k h aɪ t / ʊ n t / ˈa r b aɪ t / ʊ n t / ˈk ʏ n s t ə / h iː ɐ / ˈv aɪ l ə n
,5,2,"Wo Tätigkeit thronet und Müßiggang weicht,",v oː / ˈt ɛː t ɪ ç k aɪ t / ˈt r oː n ə t / ʊ n t / ˈm yː s ɪ ç ɡ a ŋ / v aɪ ç t
,4,2,erhält seine Herrschaft das Laster nicht leicht.,ɛ ɐ ˈh ɛ l t / ˈz aɪ n ə / ˈh ɛ r ʃ a f t / d a s / ˈl a s t ɐ / n ɪ ç t / l aɪ ç t
,4,3,"Ich wage mich mutig zur Pforte hinein,",ɪ ç / ˈv aː ɡ ə / m ɪ ç / ˈm uː t ɪ ç / t͡s uː ɐ / ˈp͡f ɔ r t ə / h ɪ ˈn aɪ n
,4,3,die Absicht ist edel und lauter und rein.,d iː / ˈa p z ɪ ç t / ɪ s t / ˈeː d ə l / ʊ n t / ˈl aʊ t ɐ / ʊ n t / r aɪ n
,3,4,"Erzittre, feiger Bösewicht!",ɛ ɐ ˈt͡s ɪ t r ə / ˈf aɪ ɡ ɐ / ˈb øː z ə v ɪ ç t
,4,4,Pamina retten ist mir Pflicht.,p a ˈm iː n a / ˈr ɛ t ə n / ɪ s t / m iː ɐ / p͡f l ɪ ç t
,,,,
,3,2,Zurück? So wag ich hier mein Glück!,t͡s u ˈr ʏ k / z oː / v aː k / ɪ ç / h iː ɐ / m aɪ n / ɡ l ʏ k
,,,,
,3,1,Auch hier ruft man: zurück!,aʊ x / h iː ɐ / r uː f t / m a n / t͡s u ˈr ʏ k
,2.5,1,"Da seh ich noch eine Tür,",d aː / z eː / ɪ ç / n ɔ x / ˈaɪ n ə / t yː ɐ
,3,1,vielleicht find ich den Eingang hier.,f i ˈl aɪ ç t / f ɪ n t / ɪ ç / d eː n / ˈaɪ n ɡ a ŋ / h iː ɐ
"No. 8 Finale, with the Speaker",4,2,Der Lieb und Tugend Eigentum.,d eː ɐ / l iː p / ʊ n t / ˈt uː ɡ ə n t / ˈaɪ ɡ ə n t uː m
,,,,
,2.5,3,Nur Rache für den Bösewicht.,n uː ɐ / ˈr a x ə / f yː ɐ / d eː n / ˈb øː z ə v ɪ ç t
,,,,
,3,2,Sarastro herrscht in diesen Gründen?,z a ˈr a s t r o / h ɛ r ʃ t / ɪ n / ˈd iː z ə n / ˈɡ r ʏ n d ə n
,,,,
,3,2,Doch in dem Weisheitstempel nicht?,d ɔ x / ɪ n / d eː m / ˈv aɪ s h aɪ t͡s t ɛ m p ə l / n ɪ ç t
,,,,
,3,4,So ist denn alles Heuchelei!,z oː / ɪ s t / d ɛ n / ˈa l ə s / h ɔʏ ç ə ˈl aɪ
,,,,
,3,3,"Ja, ich will gehn, froh und frei,",j aː / ɪ ç / v ɪ l / ɡ eː n / f r oː / ʊ n t / f r aɪ
,2.5,3,nie euren Tempel sehn!,n iː / ˈɔʏ r ə n / ˈt ɛ m p ə l / z eː n
,,,,
,4,3,"Durch ein unglücklich Weib bewiesen,",d ʊ r ç / aɪ n / ˈʊ n ɡ l ʏ k l ɪ ç / v aɪ p / b ə ˈv iː z ə n
,3.5,3,das Gram und Jammer niederdrückt.,d a s / ɡ r aː m / ʊ n t / ˈj a m ɐ / ˈn iː d ɐ d r ʏ k t
,,,,
,4,2,"Erklär dies Rätsel, täusch mich nicht!",ɛ ɐ ˈk l ɛː ɐ / d iː s / ˈr ɛː t͡s ə l / t ɔʏ ʃ / m ɪ ç / n ɪ ç t
,,,,
,4,2,Wann also wird die Decke schwinden?,v a n / ˈa l z oː / v ɪ r t / d iː / ˈd ɛ k ə / ˈʃ v ɪ n d ə n
,,,,
,4,2,O ew'ge Nacht!,oː / ˈeː v ɡ ə / n a x t
,3.5,2,Wann wirst du schwinden?,v a n / v ɪ r s t / d uː / ˈʃ v ɪ n d ə n
,5,3,Wann wird das Licht mein Auge finden?,v a n / v ɪ r t / d a s / l ɪ ç t / m aɪ n / ˈaʊ ɡ ə / ˈf ɪ n d ə n
,,,,
,4,2,"Ihr Unsichtbaren, saget mir,",iː ɐ / ˈʊ n z ɪ ç t b aː r ə n / ˈz aː ɡ ə t / m iː ɐ
,3.5,2,lebt denn Pamina noch?,l eː p t / d ɛ n / p a ˈm iː n a / n ɔ x
,,,,
,4,4,Sie lebt! Ich danke euch dafür.,z iː / l eː p t / ɪ ç / ˈd a ŋ k ə / ɔʏ ç / d a ˈf yː ɐ
,3,2,"O wenn ich doch imstande wäre,",oː / v ɛ n / ɪ ç / d ɔ x / ɪ m ˈʃ t a n d ə / ˈv ɛː r ə
,3.5,3,"Allmächtige, zu eurer Ehre",a l ˈm ɛ ç t ɪ ɡ ə / t͡s uː / ˈɔʏ r ɐ / ˈeː r ə
,4,2,"mit jedem Tone meinen Dank zu schildern,",m ɪ t / ˈj eː d ə m / ˈt oː n ə / ˈm aɪ n ə n / d a ŋ k / t͡s uː / ˈʃ ɪ l d ɐ n
,4,2,"wie er hier, hier entsprang.",v iː / eː ɐ / h iː ɐ / h iː ɐ / ɛ n t ˈʃ p r a ŋ
"No. 8 Finale, with the flute",6,3,"Wie stark ist nicht dein Zauberton,",v iː / ʃ t a r k / ɪ s t / n ɪ ç t / d aɪ n / ˈt͡s aʊ b ɐ t oː n
,7,3,"weil, holde Flöte, durch dein Spielen",v aɪ l / ˈh ɔ l d ə / ˈf l øː t ə / d ʊ r ç / d aɪ n / ˈʃ p iː l ə n
,6,3,selbst wilde Tiere Freude fühlen.,z ɛ l p s t / ˈv ɪ l d ə / ˈt iː r ə / ˈf r ɔʏ d ə / ˈf yː l ə n
,6,3,Doch nur Pamina bleibt davon.,d ɔ x / n uː ɐ / p a ˈm iː n a / b l aɪ p t / d a ˈf ɔ n
,4,4,"Pamina, höre, höre mich!",p a ˈm iː n a / ˈh øː r ə / ˈh øː r ə / m ɪ ç
,4,3,"Ach, wo find ich dich?",a x / v oː / f ɪ n t / ɪ ç / d ɪ ç
,,,,
,3,3,"Vielleicht sah er Paminen schon,",f i ˈl aɪ ç t / z aː / eː ɐ / p a ˈm iː n ə n / ʃ oː n
,3,3,"vielleicht eilt sie mit ihm zu mir,",f i ˈl aɪ ç t / aɪ l t / z iː / m ɪ t / iː m / t͡s uː / m iː ɐ
,5,5,vielleicht führt mich der Ton zu ihr.,f i ˈl aɪ ç t / f yː ɐ t / m ɪ ç / d eː ɐ / t oː n / t͡s uː / iː ɐ
"No. 21 Finale, the trials",6,3,"Mich schreckt kein Tod, als Mann zu handeln,",m ɪ ç / ʃ r ɛ k t / k aɪ n / t oː t / a l s / m a n / t͡s uː / ˈh a n d ə l n
,6,3,den Weg der Tugend fortzuwandeln.,d eː n / v eː k / d eː ɐ / ˈt uː ɡ ə n t / ˈf ɔ r t t͡s u v a n d ə l n
,5,4,"Schließt mir die Schreckenspforten auf,",ʃ l iː s t / m iː ɐ / d iː / ˈʃ r ɛ k ə n s p͡f ɔ r t ə n / aʊ f
,6,4,ich wage froh den kühnen Lauf.,ɪ ç / ˈv aː ɡ ə / f r oː / d eː n / ˈk yː n ə n / l aʊ f
,,,,
,7,5,Pamina mein! O welch ein Glück!,p a ˈm iː n a / m aɪ n / oː / v ɛ l ç / aɪ n / ɡ l ʏ k
,6,3,"Hier sind die Schreckenspforten,",h iː ɐ / z ɪ n t / d iː / ˈʃ r ɛ k ə n s p͡f ɔ r t ə n
,6,3,die Not und Tod mir dräun.,d iː / n oː t / ʊ n t / t oː t / m iː ɐ / d r ɔʏ n
