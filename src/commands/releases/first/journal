Á ý„ß0¥47Gopening`àcÂ$ÁEmottoGPlay onÂ$ÁEspareA1ÂM)Gcredits
Á¶mƒ15Añß£”‘y GPlay onEmottoA1EspareB10GcreditsaGopeningàÁ ý„ß0¥47Dtidy`àeÂ6¯EmottoÁ¨ÜGPlay onÂ6¯EspareÀnÂ6¯EdebtsÀó´Â6¯GcreditsÂH‚ÀË
Áˆ#EspareÁ¶mƒ15Añß¡”‘y àEspareaDtidyàÁ ý„ß0¥47Hann-raidaÂ$ÁKplays/$timeE$role…N•ä«Ý³bÄ™ïDraidaCbob¢Ž7•>†mt]QcQÎ]QcQbDtankFhealerCannaÂM)Gcredits$Á ý„ß0¥47Hbob-raid`…N•ä«Ý³bÄ™ïDraidaCann¡Ž7•>†mÎ_Q_QaDtankCbob`Á¶mƒ15Añß¢”‘y A5GcreditsFhealerVplays/2027-01-13T20:30bHann-raidHbob-raidƒN•2·ØÆDraid¢*"æ=™ïHann-raidFhealerCannHbob-raidDtankCbob‚Ž7²ÅÎ_QÁ ý„ß0¥47Iann-chess`…N•ä«Ý³bÄ™ïEchessaBcy¡Ž7•>†mÎ_Q`QaEwhiteCann`Á ý„ß0¥47Hcy-chessaÁÒoLill at $time…N•ä«Ý³bÄ™ïEchessaCann¡Ž7•>†mÎ_Q`QaEblackBcy`Ám´ƒ5Aº¦ñåbIann-chessHcy-chessWill at 2027-01-14T20:30Hcy-chessÁ ý„ß0¥47Gcy-raid`…N•ä«Ý³bÄ™ïDraidbCdeeCeve¡Ž7•>†mrQrQaDbardBcy`Á ý„ß0¥47Hdee-raid`…N•ä«Ý³bÄ™ïDraidaBcy¡Ž7•>†mrQrQaDtankCdee`Át%Hdee-raid