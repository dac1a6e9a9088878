ØZ°³ác\D-òa2£BiUÖ`L–Ö1VR|ü€
Y"9