// A person's or an employer's name, kept from reordering the words around it.
import ../../share/names

pub view Name(name: Str, ...bdi) {
  <bdi dir={if names.reads_right_to_left(name) { "rtl" } else { "ltr" }} ...>
    {name}
  </bdi>
}
