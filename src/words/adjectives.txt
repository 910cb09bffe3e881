# Each adjective also counts with -er and -est.
able airy angry bald bare big black bland bleak blue blunt bold brave brief bright brisk broad brown
bumpy busy calm cheap chilly clean clear clever close cloudy clumsy coarse cold cool cozy crazy
creamy crisp crude curly cute damp dark deadly deaf dear deep dense dim dire dirty dizzy dreary dry
dull dusty early easy eerie empty faint fair fancy fast fat few fierce fine firm fit flat foggy fond
frail free fresh friendly frosty full funny gentle gloomy grand grave gray great greedy green grim
guilty hairy handy happy hard hardy harsh hasty hazy healthy hearty heavy high holy hot huge humble
hungry icy idle jolly juicy keen kind lame large late lazy lean light likely little lively lofty
lonely long loose loud lovely low lucky mad mean meek merry messy mighty mild misty muddy narrow
nasty near neat needy new nice nimble noble noisy odd oily old pale pink plain plump polite poor
pretty proud pure quick quiet rainy rare raw ready red rich ripe risky rocky rosy rough round rude
rusty sad safe salty sandy sane scarce scary shady shaky shallow sharp shiny short sick silly simple
sleek sleepy slight slim slow small smart smoky smooth snowy soft soon sore sorry sour sparse spicy
stale stark steady steep stern sticky stiff still stony stormy stout straight strange strict strong
sturdy subtle sunny sure sweet swift tall tame tasty tense terse thick thin thirsty tidy tight tiny
tough tricky trim true ugly vague vain vast vile warm wary weak wealthy weary weird wet white wide
wild wily windy wise witty worthy young
