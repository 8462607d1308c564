pub type Channel = Int where 1 <= it <= 255
