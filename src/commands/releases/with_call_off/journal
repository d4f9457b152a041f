Á ý„ß0¥47Iida-darts`‡M/N•ä«Ý³ÅµbÄ™ïbDbig,FcornerEdartsaCand¡Ž7•>†mt_Q_QàaEfirstDida,`Á ý„ß0¥47Hjo-darts`‡M/N•ä«Ý³ÅµbÄ™ï`EdartsaDida,¡Ž7•>†mt_Q_QàcEfirstBorFsecondCand`Á¶mƒ15Añß`bIida-dartsHjo-darts…N•Åµ2·ØÆCÑEdartsà¢*"æ=™ïIida-dartsEfirstDida,Hjo-dartsBorCand‚Ž7²Åt_QDbig,Á ý„ß0¥47Fkit-go`‡M/N•ä«Ý³ÅµbÄ™ï`BgobDlee,Cmax¡Ž7•>†mt_Q_QàaEblackCkit`