// What a post refers to.
import ./addresses { Address }
import ./opening { Opening }

// Where an address leads. `author` is none for a topic, and `opening` is that topic's or post's.
pub data Reference { key address: Address, title: Text, author: Text?, opening: Opening }
