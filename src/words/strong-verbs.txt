# Each verb also counts with -s and -ing. Its past forms are in other.txt.
abide arise awake bear beat become behold bend bet bid bind bite bleed blow break breed bring build
burst buy cast catch choose cling come cost creep cut deal dig draw drink drive dwell eat fall feed
feel fight find flee fling fly forecast foresee forgive forsake freeze get give grind grow hang hear
hide hit hold hurt keep kneel know lay lead leave lend let lie lose make mean meet mislead mistake
overcome overeat overhear oversee overtake pay put quit read rebuild remake rend repay reread retell
rewrite rid ride ring rise run say see seek sell send set shake shed shine shoot shrink shut sing
sink sit slay sleep slide sling slink slit smite speak speed spend spin spit split spread spring
stand steal stick sting stink stride strike string strive swear sweep swim swing take teach tear
tell think throw thrust tread understand undertake unwind uphold wake wear weave wed weep wet win
wind withdraw wring write
