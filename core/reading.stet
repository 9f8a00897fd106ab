// One way to type a run of characters.
import ./spelling { Written }

// 0 is for a reading that's always used, and 100 for one that almost never is.
pub type Rarity = Int where 0 <= it <= 100

// `length` is how many characters it stands for.
pub data Reading { spellings: Written, length: Size, rarity: Rarity } where length > 0
