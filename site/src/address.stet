// The page's address, which names a starting word.
import router
import ./word { Word }

pub live url = router.url
pub live word = router.query("word")

// Back then returns to the address before.
pub fn push(start: Word) { router.push(link_to(start)) }

pub fn replace(start: Word) { router.replace(link_to(start)) }

fn link_to(start: Word) -> Href { "?word={start.text()}" }
