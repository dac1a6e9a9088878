Э6╓╒Ў▒Ж╚юЎ┌Ml▄№цНmtде╧═/Eк3╤8t0ЁХ╘