Á ý„ß0¥47Hann-raid`‡M/N•ä«Ý³ÅµbÄ™ïaCbigDraidaCbob¡Ž7•>†mt_Q_Q´aDtankCann`Á ý„ß0¥47Hbob-raid`‡M/N•ä«Ý³ÅµbÄ™ï`DraidaCann¡Ž7•>†mt_Q_QàaFhealerCbob`Á¶mƒ15Añß`bHann-raidHbob-raid…N•Åµ2·ØÆCÑDraid´¢*"æ=™ïHann-raidDtankCannHbob-raidFhealerCbob‚Ž7²Åt_QCbigÁ ý„ß0¥47Ffay-go`‡M/N•ä«Ý³ÅµbÄ™ïaCbigBgoaCgus¡Ž7•>†m°_Q_QàaEblackCfay`Á ý„ß0¥47Fgus-go`‡M/N•ä«Ý³ÅµbÄ™ï`BgoaCfay¡Ž7•>†m°_Q_QàaEwhiteCgus`