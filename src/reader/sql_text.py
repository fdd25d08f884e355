"""Tells the quotes and comments in SQL from the rest of it."""
import re

QUOTES_AND_COMMENTS = re.compile(r"""(?:"[^"]*")+|'[^']*'|`[^`]*`|\[[^]]*]|--.*|/\*(?s:.*?)\*/""")


def with_plain_words(sql):
    """Drops the comments, and turns what's in each pair of quotes into one word, so that neither reads as SQL."""

    def plain(match):
        inside = "" if match[0].startswith(("--", "/*")) else match[0][1:-1]
        return " " + re.sub(r"\W", "_", inside) + " "

    return QUOTES_AND_COMMENTS.sub(plain, sql)


def with_strict_names(sql):
    """Puts each "name" in backticks. In double quotes, SQLite takes one that it doesn't know as text."""

    def requote(match):
        if not match[0].startswith('"'):
            return match[0]
        name = match[0][1:-1].replace('""', '"')
        return f" `{name.replace('`', '``')}` "

    return QUOTES_AND_COMMENTS.sub(requote, sql)
