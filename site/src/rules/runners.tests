pub fn runner(bib: Str, gender: Gender? = none, age: Age? = none) -> Runner {
  Runner { bib, name: "Runner {bib}", gender, age, wave: Wave { name: "A", gun: 0 }, chip: bib }
}

expect runner("1", Gender.women, 49).age_group(:ten_years) == "F 40–49"
expect runner("1", Gender.men, 45).age_group(:five_years) == "M 45–49"
expect runner("1", Gender.nonbinary, 19).age_group(:five_years) == "X under 20"
expect runner("1", none, 20).age_group(:ten_years) == "Open 20–29"
expect runner("1", Gender.men).age_group(:ten_years) is none
