v‰¯%ÃUôaÜÿ`#ˆºyÜ®u
>\¬š-g‘UÝ¸„Ê