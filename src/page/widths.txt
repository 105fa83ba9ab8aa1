usual 17 ˡ
usual 18 ʲ
usual 23 י
usual 24 '՛՝
usual 26 ʳ
usual 28 ,./I\ijl|¦·ÌÍÎÏìíîïĨĩĪīĬĭĮįİıĵĺļłſƚǐǰȉȋȷɉɟɨɭʹˈˌʹ͵ΐΙΪίιϊϳІЇіјӏլյוןߊḭḯḻḽỉịίιΐ‘’‚‛
usual 29 їḷḹ
usual 30 ƗǀǃǏȈȊɈʝʴʵͿӀ׀׃ـٴḬḮỈỊῘῙ
usual 31 ʾʿ˒˓ՙآأإا
usual 32 ʻʼʽ˗˞՚؛٬ߴߵ‧
usual 33 ،٫ჼ
usual 34 !()-:;[]`ft¡¨²³´¸¹ţŧƪțɩʃʄʆˆˇˉːˑ˘˙˚˛˜˝;΄·։ײἰἱἲἳἴἵἶἷὶῐῑῒῖῗ`´‐‑․
usual 35 זߗ•
usual 36 Ɩḟẛẜẝ
usual 37 ªˀˁˤ՜֊־ߺ
usual 38 ɪʶʸˢເἸἹ
usual 39 *r{}ľŕŗř˖
usual 40 °ƫƭɫʇʈʱנṫṭṯṱẗ
usual 41 ʰ՞չ
usual 42 ȑȓɍɹɺɻɼɽгѓג׳ṙṛṝṟ
usual 43 ˠױߌ
usual 44 ւߓߔ
usual 45 ˣξτґ׆჻
usual 46 ǂǉʺέζϝໂႨჯέ
usual 47 ʅ΅ء΅
usual 48 "ŀťȴȶɂΊεװߙߠỻῚΊ
usual 49 ɬтҐງἾ
usual 50 zźżžǁ˂˃˄˅ˊˋˍˎˏ˔˕˟˥˦˧˨˩ˬ˭˯˰˳˷ͺз՟շໄἿ᾽᾿῀῁῍῎῏῝῞῟῭῾‖“”„
usual 51 ƾʔʕʖʗʟʡʢкќ҂აეზკპჰჲჳჸჺ
usual 52 ʬʭʷˮςէؤوۆۇۈۋბვიჟქყშწჭჱჴ‟
usual 53 ƨƶƺȝȥȿɀɾɿʂʐʑҕӷכدذڈډڊڋڌڍڎڏڐߞߣߤߥმნსუჩძხṡṣṥṧṩẑẓẕ
usual 54 ɜϯҙӟԼՒךץ؟ةه٠١٢٣٤٥٦٧٨٩٪ە۰۱۲۳۴۵۶۷۸۹າຳ
usual 55 ±÷ƈȼɔɕɛͻͼͽϲѯҁҫӭԑד٭ໃḉἐἑἒἓἔἕὲ
usual 56 #$0123456789J_aceksvxy¢£¤¥§«¯¶»àáâãäåçèéêëýÿāăąćĉċčēĕėęěĳĴķĸśŝşšŷƒǻșȽγθκλνЈаесухэѐёєѕўջرزڑڒړڔږڗژڙߕ߸߹ჵჷḶḸḺḼỳ–‗†‡
usual 57 ͱЃГלרἼ
usual 58 µƑƙƹƽǩǯʒʓʙχϜӡבߋცჹḞḱḳḵὐὑὒὓὔὕὖὗὺῠῡῢῦῧ
usual 59 +<=>^~¬×ΰυϋύϛчяҍғҭӻԁԇგύΰ‣
usual 60 ƛȳɏɐɣɤʋʌʎүұҳҷҹӌӯӱӳӵӽӿצعغڠߍߐߢߦߧჁჃჄṽṿẋẍẏẙỵỷỹἽ
usual 61 ȣɁʀʁʧΓβδϩϷЌКнпџҎқҝҟӄӮӰӲӶԟձօڕṔṖ
usual 62 ?FLTZbdghnopqu¿ßðñòóôõöøùúûüþđĝğġģĥħĹĻĽĿŁńņňŋōŏőŢŤŦũūŭůűųŹŻŽƍƐơƬƮǎǒǝǟǡǫǭǿȁȃȅȇȍȏȚȧȩȫȭȯȱȲȾɇɎɘəɵʊʏΖΣΤάήαημορόϐϑϙϧϭϮϵ϶ТбвийорцьђћѝѫѳҬҮҰӑӓӗәӛӧөӫԐߖႤႩႲႹႼḁḕḗḙḛḝṍṏṑṓṪṬṮṰẎẚẟạảấầẩẫậắằẳẵặẹẻẽếềểễệọỏốồổỗộớờởỡợỴỶỸὀὁὂὃὄὅάήὸόῨῩ
usual 63 ȜɢϡϫЗҔծճעפߜߡຈບປ໔໕ႬႯႱႶႷႸႽႾ
usual 64 ƀƃƅƌƎƞƥƧƩưƻƿǔǖǘǚǜǥǧǵǹȄȆȕȗȟȨɆɋɑɒɓɖɡɥɦɧɴʉϱϸϼЎУдлѮҏһӖԓԛԷբեզըիկհղմնոսվրցքף؆؇߀߁߂߃߄߅߆߇߈߉฿ວອະ໐ḃḅḇḋḍḏḑḓḔḖḘḚḜḡḣḥḧḩḫṅṇṉṋṕṗṠṢṤṦṨṳṵṷṹṻẖẸẺẼẾỀỂỄỆụủứừửữựἠἡἢἣἤἥἦἧἺἻὴᾐᾑᾒᾓᾔᾕᾖᾗῂῃῆῇῤῥ‒
usual 65 ɲɳͳͷΞϚҘӞӣӥռטס״جحخځڂڃڄڅچڇڿຕຖລ໑໒
usual 66 ƤǨɸʜʫͰϏϕϞϟϥϻӃԍգժהחתۀߎߏߑߛທນແტḰḲḴἀἁἂἃἄἅἆἇὰᾀᾁᾂᾃᾄᾅᾆᾇᾰᾱᾲᾳᾴᾶᾷῄ
usual 67 EPSVXYÈÉÊËÝÞĒĔĖĘĚŚŜŞŠŶŸƷƸƼǮȘɞʚʞʮʯΕΛΡΥΧΫϗϰЀЁЅЕРХѵѷңӆӈӠդאםمກດຽ໓໗Ỳ‥
usual 68 ѣҋҒӺԆמໆ໘໙Ⴂ
usual 69 ƂƄƋƔƵǍǞǠǷȀȂȤȦȺɃɅσϨҌҲҶҸҺӊӋӐӒӴӼӾԀԥຂຄຊຍພຟຢຣຮჂḀḂḄḆṼṾẊẌẐẒẔẠẢẤẦẨẪẬẮẰẲẴẶἈἉᾈᾉᾸᾹᾼῬ
usual 70 ƇƦȐȒȢȻɌɗɠϒϔϬϹϾҀҩҪӬԻՐھḈṘṚṜṞ
usual 71 ŉƆɮʛʪϽϿЛЧжҚҜҞԞՏקשມສ໖Ἆᾎ
usual 72 ďΔφЄЏБДИЙПЬЭԏՀՉἘἙᾺ
usual 73 &ABCDHKNRUÀÁÂÃÄÅÇÐÑÙÚÛÜĀĂĄĆĈĊČĎĐĤĦĶŃŅŇŊŔŖŘŨŪŬŮŰŲƲƴǺɷʠΆΑΒΗΚΝΠЍАВНСЯъҽҿՅՆߟำႵႿΆ
usual 74 ©®ƁǓǕǗǙǛȔȖȠɄЦмԲԵԸԿՈՍթߝႡჅṲṴṶṸṺỤỦ
usual 75 ƘƝƳǸͶѥӢӤՑຜṄṆṈṊἏᾏ
usual 76 ƣȞψϤѻҢӇԒԳԴԺՂՇՎՔ؉لڵڶڷڸႦḢḤḦḨḪῌ
usual 77 ƱπϪԱՁՃՋنڹںڻڼڽຝႥḊḌḎḐḒẞỺἌᾌῼ
usual 78 GOQwÒÓÔÕÖØĜĞĠĢŌŎŐŵƉƓǤǦǴǾɝʨΘΟОѢѲҊӅӉӎԌԎԶḠẁẃẅ
usual 79 ĲƏƟǈǑǪǬȌȎȪȬȮȰɊʘϘϴѧѪѴѶӘӚӦӨӪӹԚՕՖߚຯႮოღṌṎṐṒỌỎỐỒỔỖỘὙ
usual 80 ǌϦԤՄՊՌრ
usual 81 ΩҵֆთἍὈὨᾍᾨῈ
usual 82 ƊɚʍԝՓևຫႺდẇẉẘ
usual 83 ʦΌΦѭߒფჶΌ
usual 84 M¼½¾ǇȡΏΜΨϖϣМшѡѿҡئقىيٯڧڨیێېႣἨἩὠὡὢὣὤὥὦὧὼᾘᾙᾠᾡᾢᾣᾤᾥᾦᾧῲῳῴῶῷΏ
usual 85 ȵʩωώϓщكڬڭڮႪჀὉὩώᾩῪ
usual 86 ƯɶΈФыюѰҠԹႭႳỨỪỬỮỰΈ
usual 87 ͲϠϺЪԅԗԾႴḾṀṂ
usual 88 ЋфѦѱҥҨႠႻἊἋᾊᾋ
usual 89 %mæǽЂӍӸႫ
usual 90 ԃԖکګگڰڱڲڳڴἜὟ
usual 91 ΉњѹҗӂӝԡΉ
usual 92 ƠҧԣႧႰỚỜỞỠỢ
usual 93 ǋΎЖԽἝὮᾮΎῺ
usual 94 ǊϢѠѾҴἮὌᾞῊ
usual 95 WœŴƢѤҼҾطظڟẀẂẄἯὬᾟᾬῸ
usual 96 ѺԉߘὯᾯ
usual 97 љԋἚὍ
usual 98 ƜǢɯɰɱЫӔԄախպտփ؊ḿṁṃἛὭᾭ
usual 99 ƕǣӕԙԜبتثٮٹٺٻټٽپٿڀẆẈ
usual 100 ÆŒǼȸȹѸԕὛ—―…
usual 101 ШѩԂ
usual 102 @ʣʥЩҤὝ
usual 103 ѬѽໜໝἬᾜ
usual 104 ЮԘفڡڢڣڤڥڦ
usual 106 ʤڪἭᾝ
usual 107 Њლ
usual 108 ҖӁӜԈ
usual 109 ҦԠԢἪἫὪᾚᾛᾪ
usual 110 ЉὊὋὫᾫ
usual 112 ǶԊ
usual 116 ǆǳѨ
usual 117 Ԕ
usual 118 Ѽ
usual 123 صضڝڞ
usual 128 سشښڛڜ
usual 130 ǅǲ
usual 143 ǄǱ
joined 30 ٴ
joined 31 آأإئابتثنىيٮٹٺٻټٽپٿڀڹںڻڼڽیێې
joined 34 لڵڶڷڸ
joined 47 ء
joined 51 فقٯڡڢڣڤڥڦڧڨ
joined 52 ؤوۆۇۈۋ
joined 53 دذغهڈډڊڋڌڍڎڏڐھ
joined 54 ةە
joined 56 رزكڑڒړڔږڗژڙکګڬڭڮگڰڱڲڳڴ
joined 58 م
joined 60 عڠ
joined 61 ڕ
joined 65 جحخځڂڃڄڅچڇڿ
joined 71 ۀ
joined 82 طظڟ
joined 87 صضڝڞڪ
joined 90 سشښڛڜ
