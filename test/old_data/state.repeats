6Ôåbk–ÇÞ\/
ð«âSîE‹5ÿ¡*°õÈ<Ý"tÉ@³