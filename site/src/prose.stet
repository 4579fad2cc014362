// Shows what people have written.
pub view Prose(text: Str) { <div class="prose"><p>{text}</p></div> }
