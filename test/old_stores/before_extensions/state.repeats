3&­|Þ$æÀ–á4¾u± é%<	Š÷…ŽÎBI $7